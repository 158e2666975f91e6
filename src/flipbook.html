<style>
  body { margin: 0 auto; max-width: 1200px; background: #f1ede4; color: #1f2637; font: 16px Helvetica, Arial, sans-serif }
  img { display: block; width: 100%; max-height: 88vh }
  nav { display: flex; gap: 12px; margin: 0 24px }
  #play { width: 6em }
  #frame { flex: 1 }
  button { font: inherit; cursor: pointer }
  li button { padding: 3px; border: 0; background: none; color: inherit; text-align: left }
</style>
<script>
  const picture = document.getElementById("picture");
  const files = document.querySelectorAll("#files a");
  const slider = document.getElementById("frame");
  const playButton = document.getElementById("play");
  const chapters = [...document.querySelectorAll("li button")];
  const firstFrames = new Set(chapters.map(chapter => chapter.value));

  // Some shapes last for one frame, so each new one is held for long enough to read its name.
  const frameMs = 80;
  const chapterMs = Math.max(frameMs, Math.min(900, 30000 / chapters.length));
  let isPlaying = true;
  let timer;

  function show(number) {
    slider.value = number;
    picture.src = files[slider.value - 1].href;
    clearTimeout(timer);
    playButton.textContent = isPlaying ? "Pause" : "Play";
    if (isPlaying) timer = setTimeout(advance, firstFrames.has(slider.value) ? chapterMs : frameMs);
  }

  function advance() {
    if (picture.complete) show(slider.value % slider.max + 1);
    else timer = setTimeout(advance, frameMs);
  }

  function pauseAt(number) {
    isPlaying = false;
    show(number);
  }

  playButton.onclick = () => { isPlaying = !isPlaying; show(slider.value); };
  slider.oninput = () => pauseAt(slider.value);
  for (const chapter of chapters) chapter.onclick = () => { pauseAt(chapter.value); scrollTo(0, 0); };
  show(1);
</script>
