#!/bin/sh
# Changes an image through a memory mapping, which leaves its size and its times as they were.
set -eu

"$PROGRAM" sample app.img app.traces --functions 2000 --launches 3
first_return=$("$PROGRAM" list app.img | awk '$1 == "function" { print $3 + $4 - 4; exit }')
echo 'an earlier image' > fast.img
mkfifo late

# Only the first write to a page moves the file's times, so that's made before `order` starts. By
# the time that the pipe is open at both ends, the image has been checked.
timeout 20 python3 - "$PROGRAM" "$first_return" <<'END' 2> error
import mmap, subprocess, sys

program, at = sys.argv[1], int(sys.argv[2])
with open("app.img", "r+b") as file, mmap.mmap(file.fileno(), 0) as image:
    image[at] = 0
    order = subprocess.Popen([program, "order", "app.img", "late", "--out", "fast.img"])
    with open("late", "w") as pipe:
        image[at] = 4
        pipe.write(open("app.traces").read())
    print(order.wait(), file=open("code", "w"))
END

test "$(cat code)" = 2 || { echo "expected exit code 2, but got $(cat code)"; exit 1; }
grep -qF '"app.img": it has changed' error
test "$(cat fast.img)" = 'an earlier image'
