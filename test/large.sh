#!/bin/sh
# Orders a hundred thousand functions with the built program, and checks the result from listings.
set -eu
. "$(dirname "$0")/expect.sh"
export LC_ALL=C

"$PROGRAM" sample old.img traces --functions 100000 --launches 200

# This takes about a second. The limit leaves room for a slow and busy machine.
timeout 20 "$PROGRAM" order old.img traces --out new.img > report
"$PROGRAM" list old.img > old.list
"$PROGRAM" list new.img > new.list

# Apart from where the functions start, the two listings have the same lines.
without_addresses() { awk '$1 == "function" { $3 = "" } { print }' "$1" | sort; }
without_addresses old.list > old.sorted
without_addresses new.list > new.sorted
cmp old.sorted new.sorted
test "$(grep -c '^function ' new.list)" = 100000

# Prints each trace's pages and then the weighted total, worked out from a listing.
count_pages() {
  awk '
    function finish() { if (started) { print pages; total += weight * pages } }
    NR == FNR {
      if ($1 == "function") { first[$2] = int($3 / 4096); last[$2] = int(($3 + $4 - 1) / 4096) }
      next
    }
    NF == 3 { finish(); started = FNR; weight = $3; pages = 0; next }
    { for (p = first[$1]; p <= last[$1]; p++) if (seen[p] != started) { seen[p] = started; pages++ } }
    END { finish(); print total }
  ' "$1" traces
}

count_pages old.list > before
count_pages new.list > after
paste -d ' ' before after > expected
sed '1d;$d' report | awk '{ print $(NF - 1), $NF }' | cmp expected -

# The launches touch under an eighth of the pages that they did.
test "$(tail -n 1 after)" -lt "$(($(tail -n 1 before) / 8))"

# The order is the one that the plain version in src/plain gives.
test "$(cksum < new.img)" = '434803545 32932058'

# Any function can be put first: one that launches use, or the one that would have gone last.
for name in $(awk '$1 == "function" { print $2 }' new.list | sed -n '1000p;$p'); do
  timeout 20 "$PROGRAM" order old.img traces --out first.img --first "$name" > first.report
  "$PROGRAM" list first.img > first.list
  test "$(awk '$1 == "function" { print $2, $3; exit }' first.list)" = "$name 24"
  without_addresses first.list | cmp old.sorted -
  count_pages first.list > after
  paste -d ' ' before after > expected
  sed '1d;$d' first.report | awk '{ print $(NF - 1), $NF }' | cmp expected -
  test "$(tail -n 1 after)" -lt "$(($(tail -n 1 before) / 8))"
done

# A pipe can only be read once, and a device can't be replaced.
cat old.img | "$PROGRAM" order /dev/stdin traces --out piped.img | cmp report -
cmp new.img piped.img
cat traces | "$PROGRAM" order old.img /dev/stdin --out /dev/null | cmp report -

# Nothing is written if the image changes after it's checked, which is before the traces are opened.
mkfifo late
touch -r old.img new.img # Builds that are meant to be reproducible all have the same date.
for change in 'printf x >> changing.img' 'cp -p new.img changing.img'; do
  cp -p old.img changing.img
  timeout 20 sh -c "exec > late; $change; cat traces" &
  expect_refusal 2 changed "$PROGRAM" order changing.img late --out refused
  wait
done
