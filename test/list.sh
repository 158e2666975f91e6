#!/bin/sh
# Lays out flipbooks from the built program, $PROGRAM, in Chromium, and checks that the list of shapes
# shows each frame number whole. It runs in an empty folder. Any arguments are the passes' lengths.
set -eu

if ! command -v chromium > /dev/null; then
  echo "there's no chromium to lay out the flipbook in" > "$SKIP_FILE"
  exit 0
fi

# A pass has three frames more than its length, so these end on numbers of one to five digits.
[ $# -gt 0 ] || set -- 6 96 996 9990 10000
widths='320 480 768 1100 1200 1250 1920'

# Chromium's own window can't be narrow, so a frame stands in for it. An entry's number hangs to the
# left of the entry.
cat > viewer.html <<'END'
<iframe src="film/flipbook.html" height="600" style="border: 0"></iframe>
<script>
  onload = () => {
    const frame = document.querySelector("iframe");
    const entries = [...frame.contentDocument.querySelectorAll("li")];
    const notes = location.hash.slice(1).split(",").map(width => {
      frame.width = width;
      const whole = entries.filter(entry => {
        const left = entry.getBoundingClientRect().left;
        const number = parseFloat(frame.contentWindow.getComputedStyle(entry, "::marker").width);
        return 0 < number && number <= left && left <= width;
      });
      return `note: ${width} shows ${whole.map(entry => entry.value).join(" ")}\n`;
    });
    document.body.textContent = "\n" + notes.join("");
  };
</script>
END

for length in "$@"; do
  "$PROGRAM" 5-cell --do "aim cell; pass over $length" --big --out film > /dev/null

  # The page is this test's own, and Chromium's sandbox can't start as root or in most containers.
  timeout 90 chromium --headless --no-sandbox --disable-gpu --user-data-dir="$PWD/profile" \
    --allow-file-access-from-files --dump-dom "file://$PWD/viewer.html#$(echo $widths | tr ' ' ,)" \
    > page 2> log || { cat log; exit 1; }

  sed -n 's/^note: //p' page >> got
  printf "%s shows 1 2 $((length + 2)) $((length + 3))\n" $widths >> expected
done

diff expected got
