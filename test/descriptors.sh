#!/bin/sh
# Names --out by a descriptor, as /dev/fd/3, which can't be replaced whole.
set -eu

"$PROGRAM" sample app.img app.traces --functions 2000 --launches 3
"$PROGRAM" order app.img app.traces --out old > report

# Runs a line of shell in which `out` is reached, and expects that to be left as it was.
expect_refusal() {
  cp old out
  code=0
  (eval "$1") > report 2> error || code=$?
  test "$code" = 2 && cmp -s old out && grep -qF "the file's own name" error && test ! -s report \
    || { echo "$1: exit code $code, $(wc -c < out) bytes: $(cat error)"; exit 1; }
}

expect_refusal 'ulimit -f 100; "$PROGRAM" order app.img app.traces --out /dev/fd/3 3<> out'
expect_refusal '"$PROGRAM" carry app.img app.img app.traces --out /dev/fd/3 3>> out'

# However an ordinary file is reached, it's either refused or replaced by a whole new file. A second
# name for the old one shows whether that was written to. The inputs are open too, under numbers
# that the shell never gave out.
ln -s /dev/fd/3 link
ln -s /dev/fd folder
inputs=$(cat app.img app.traces | cksum)
for command in 'order app.img app.traces' 'carry app.img app.img app.traces'; do
  "$PROGRAM" $command --out new > report
  for name in out link folder/3 /dev/stdin /dev/./fd/3 //dev/fd//3 /dev/fd/4/out /proc/self/fd/3 \
    $(seq -f /dev/fd/%g 0 12); do
    for opened in '3< out' '3<> out' '3>> out'; do
      rm -f out second
      cp old out
      ln out second
      code=0
      eval "\"\$PROGRAM\" $command --out $name $opened 0<&3 4< ." > report 2> error || code=$?
      case "$name $code" in
        'out 0') cmp -s new out ;;
        *' 2') cmp -s old out && test ! -s report ;;
        *) false ;;
      esac && cmp -s old second && test "$(cat app.img app.traces | cksum)" = "$inputs" \
        || { echo "$command --out $name $opened: exit code $code: $(head -c 200 error)"; exit 1; }
    done
  done

  for name in /dev/stdin /dev/fd/0; do
    expect_refusal "\"\$PROGRAM\" $command --out $name < out"
  done

  # Standard error gains the message, and nothing else.
  for name in /dev/stderr /dev/fd/2; do
    echo earlier > log
    "$PROGRAM" $command --out $name 2>> log > report && exit 1
    test "$(head -n 1 log)" = earlier
    test "$(wc -l < log)" = 2
    grep -qF "the file's own name" log
  done

  # A device, or standard error's pipe, has nothing to lose.
  "$PROGRAM" $command --out /dev/fd/3 3> /dev/null > report
  "$PROGRAM" $command --out /dev/stderr 2>&1 > report | cmp new -
  "$PROGRAM" $command --out /dev/fd/3 2>&1 3>&1 > report | cmp new -

  # Any other pipe is refused.
  {
    code=0
    "$PROGRAM" $command --out /dev/fd/3 3>&1 > report 2> error || code=$?
    echo "$code"
  } | cat > piped
  test "$(cat piped)" = 2
  grep -qF "a pipe, a socket or a device that can't be used here" error
done
