#!/bin/sh
# Times the load that the program was tuned on, and checks that the answers are the plain version's.
# It needs 1.3 GB of disk. Run it in an empty folder, with the built program's path in PROGRAM.
set -eu

"$PROGRAM" sample old.img traces --functions 500000 --launches 1000
/usr/bin/time -f '%e s, %M KB' "$PROGRAM" order old.img traces --out new.img > report
test "$(cksum < new.img)" = '2253825008 164196329'
test "$(cksum < report)" = '2129039405 44132'
