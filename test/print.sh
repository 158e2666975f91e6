#!/bin/sh
# Prints nets from the built program, $PROGRAM, to PDF in Chromium. It runs in an empty folder.
set -eu

if ! command -v chromium > /dev/null; then
  echo "there's no chromium to print the nets from" > "$SKIP_FILE"
  exit 0
fi

"$PROGRAM" --do 'aim corner; pass' --net all --radius 80 --out film > /dev/null
sheets=$(grep -c '<svg ' film/nets.html)
test "$sheets" -gt 5

for paper in A4 letter; do
  # The page is copied away from its frames. The paper's size stands in for the print dialog's, and
  # the script notes how large each sheet and its ruler are laid out.
  cat film/nets.html - > "$paper.html" <<END
<style>@page { size: $paper }</style>
<script>
  const mm = pixels => Math.round(pixels * 25.4 / 96 * 10) / 10;
  document.title = [...new Set([...document.querySelectorAll("svg")].map(sheet => {
    const ruler = sheet.querySelector(".ruler").getBoundingClientRect();
    return mm(sheet.width.baseVal.value) + " by " + mm(sheet.height.baseVal.value) + ", ruler " + mm(ruler.width);
  }))];
</script>
END

  # The page is this test's own, and Chromium's sandbox can't start as root or in most containers.
  timeout 90 chromium --headless --no-sandbox --disable-gpu --user-data-dir="$PWD/profile" \
    --no-pdf-header-footer --print-to-pdf="$paper.pdf" "file://$PWD/$paper.html" > log 2>&1 ||
    { cat log; exit 1; }

  pages=$(grep -ac '/Type /Page$' "$paper.pdf")
  [ "$pages" = "$sheets" ] || { echo "$sheets sheets took $pages pages of $paper"; exit 1; }
  grep -aqF '/Title (190 by 250, ruler 50)' "$paper.pdf" || { grep -a /Title "$paper.pdf"; exit 1; }
done
