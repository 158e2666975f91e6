#!/bin/sh
# Lays out a flipbook's list of shapes in Chromium, and checks that its frame numbers are whole. The
# flipbook is from the built program, $PROGRAM. It runs in an empty folder.
set -eu

if ! command -v chromium > /dev/null; then
  echo "there's no chromium to lay out the flipbook in" > "$SKIP_FILE"
  exit 0
fi

"$PROGRAM" 5-cell --do 'aim cell; pass over 9990' --out film > /dev/null

# Chromium's own window can't be narrow, so a frame stands in for it. An entry's number hangs to the
# left of the entry.
cat > viewer.html <<'END'
<iframe src="film/flipbook.html" height="600" style="border: 0"></iframe>
<script>
  onload = () => {
    const frame = document.querySelector("iframe");
    const entries = [...frame.contentDocument.querySelectorAll("li")];
    const notes = [1100].map(width => {
      frame.width = width;
      const whole = entries.filter(entry => {
        const left = entry.getBoundingClientRect().left;
        const number = parseFloat(frame.contentWindow.getComputedStyle(entry, "::marker").width);
        return 0 < number && number <= left && left <= width;
      });
      return `note: ${width} shows ${whole.map(entry => entry.value).join(" ")}\n`;
    });
    document.body.textContent = "\n" + notes.join("");
  };
</script>
END

# The page is this test's own, and Chromium's sandbox can't start as root or in most containers.
timeout 90 chromium --headless --no-sandbox --disable-gpu --user-data-dir="$PWD/profile" \
  --allow-file-access-from-files --dump-dom "file://$PWD/viewer.html" > page 2> log ||
  { cat log; exit 1; }

sed -n 's/^note: //p' page > got
echo '1100 shows 1 2 9992 9993' | diff - got
