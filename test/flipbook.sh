#!/bin/sh
# Plays a flipbook from the built program, $PROGRAM, in Chromium. It runs in an empty folder.
set -eu

if ! command -v chromium > /dev/null; then
  echo "there's no chromium to play the flipbook in" > "$SKIP_FILE"
  exit 0
fi

"$PROGRAM" --do 'aim corner; pass over 8' --out film > /dev/null

# This viewer notes each picture that the browser could draw, and what the controls do.
cat >> film/flipbook.html <<'END'
<script>
  (async () => {
    const image = document.querySelector("img");
    const button = document.querySelector("nav button");
    const range = document.querySelector("nav input");
    const notes = [];
    const name = () => image.src.split("/").pop();
    const wait = ms => new Promise(resolve => setTimeout(resolve, ms));
    const loaded = () => new Promise(resolve => {
      image.onload = () => resolve(name());
      image.onerror = () => resolve("broken " + name());
    });

    // The first frame may have loaded already, so this goes from the second round to the second.
    while (await loaded() === "frame-00001.svg");
    notes.push("plays " + name());
    for (let count = 0; count < 11; count++) notes.push("plays " + await loaded());

    button.click();
    await wait(3000);
    notes.push(`pauses at ${name()}, and offers ${button.textContent}`);

    range.value = 9;
    range.dispatchEvent(new Event("input"));
    await wait(3000);
    notes.push("slides to " + name());

    button.click();
    while (await loaded() === "frame-00009.svg");
    notes.push(`goes on to ${name()}, and offers ${button.textContent}`);

    const shapes = [...document.querySelectorAll("li button")];
    shapes.find(shape => shape.textContent.startsWith("octahedron")).click();
    await wait(3000);
    notes.push("finds the octahedron at " + name());

    document.body.textContent = "\n" + notes.map(note => `note: ${note}\n`).join("");
  })();
</script>
END

# The page is this test's own, and Chromium's sandbox can't start as root or in most containers.
timeout 90 chromium --headless --no-sandbox --disable-gpu --user-data-dir="$PWD/profile" \
  --virtual-time-budget=120000 --dump-dom "file://$PWD/film/flipbook.html" > page 2> log ||
  { cat log; exit 1; }

sed -n 's/^note: //p' page > got
{
  printf 'plays frame-%05d.svg\n' 2 3 4 5 6 7 8 9 10 11 1 2
  echo 'pauses at frame-00002.svg, and offers Play'
  echo 'slides to frame-00009.svg'
  echo 'goes on to frame-00010.svg, and offers Pause'
  echo 'finds the octahedron at frame-00006.svg'
} | diff - got
