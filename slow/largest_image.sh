#!/bin/sh
# Runs each command on an image of exactly 4 GiB, and pipes in one that's a byte larger.
# It needs 5 GB of disk and 9 GB of memory. Run it as large_app.sh is run.
set -eu
. "$(dirname "$0")/../test/expect.sh"
. "$(dirname "$0")/../test/images.sh"

printf 'trace home 1\nmain\n' > traces
write_image_of_size old.img 4294967296
"$PROGRAM" order old.img traces --out new.img > report
cmp old.img new.img
"$PROGRAM" carry old.img new.img traces --out new.traces > report
cmp traces new.traces
rm new.img
"$PROGRAM" list old.img > listing
grep -qx 'function main 24 4' listing

write_image_of_size old.img 4294967297
for command in 'order /dev/stdin traces --out refused' 'pages /dev/stdin traces' 'list /dev/stdin' \
  'carry /dev/stdin old.img traces --out refused'; do
  cat old.img | expect_refusal 1 'larger than 4 GiB' "$PROGRAM" $command
done
