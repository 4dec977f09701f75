#!/bin/sh
# Names --out by a descriptor, as /dev/fd/3, which can't be replaced whole.
set -eu

"$PROGRAM" sample app.img app.traces --functions 2000 --launches 3
"$PROGRAM" order app.img app.traces --out old > report

# Runs a line of shell in which `out` is reached, and expects that to be left as it was.
expect_refusal() {
  cp old out
  code=0
  (eval "$1") > report 2> error || code=$?
  test "$code" = 2 && cmp -s old out && grep -qF "the file's own name" error && test ! -s report \
    || { echo "$1: exit code $code, $(wc -c < out) bytes: $(cat error)"; exit 1; }
}

expect_refusal 'ulimit -f 100; "$PROGRAM" order app.img app.traces --out /dev/fd/3 3<> out'
expect_refusal '"$PROGRAM" carry app.img app.img app.traces --out /dev/fd/3 3>> out'
