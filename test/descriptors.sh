#!/bin/sh
# Names --out by a descriptor, as /dev/fd/3, which can't be replaced whole.
set -eu
. "$(dirname "$0")/expect.sh"

"$PROGRAM" sample app.img app.traces --functions 2000 --launches 3
"$PROGRAM" order app.img app.traces --out old > report

own_name="the file's own name"
cp old refused
expect_refusal 2 "$own_name" \
  sh -c 'ulimit -f 100; "$PROGRAM" order app.img app.traces --out /dev/fd/3 3<> refused'
expect_refusal 2 "$own_name" "$PROGRAM" carry app.img app.img app.traces --out /dev/fd/3 3>> refused

# However an ordinary file is reached, it's either refused or replaced by a whole new file. A second
# name for the old one shows whether that was written to. The inputs are open too, under numbers
# that the shell never gave out.
ln -s /dev/fd/3 link
ln -s /dev/fd folder
inputs=$(cat app.img app.traces | cksum)
for command in 'order app.img app.traces' 'carry app.img app.img app.traces'; do
  "$PROGRAM" $command --out new > report
  for name in out link folder/3 /dev/stdin /dev/./fd/3 //dev/fd//3 /dev/fd/4/out /proc/self/fd/3 \
    $(seq -f /dev/fd/%g 0 12); do
    for opened in '3< out' '3<> out' '3>> out'; do
      rm -f out second
      cp old out
      ln out second
      code=0
      eval "\"\$PROGRAM\" $command --out $name $opened 0<&3 4< ." > report 2> error || code=$?
      case "$name $code" in
        'out 0') cmp -s new out ;;
        *' 2') cmp -s old out && test ! -s report ;;
        *) false ;;
      esac && cmp -s old second && test "$(cat app.img app.traces | cksum)" = "$inputs" \
        || { echo "$command --out $name $opened: exit code $code: $(head -c 200 error)"; exit 1; }
    done
  done

  for name in /dev/stdin /dev/fd/0; do
    expect_refusal 2 "$own_name" "$PROGRAM" $command --out $name < refused
  done

  # Standard error gains the message, and nothing else.
  for name in /dev/stderr /dev/fd/2; do
    echo earlier > log
    "$PROGRAM" $command --out $name 2>> log > report && exit 1
    test "$(head -n 1 log)" = earlier
    test "$(wc -l < log)" = 2
    expect_text log "$own_name"
  done

  # A device, or standard error's pipe, has nothing to lose.
  "$PROGRAM" $command --out /dev/fd/3 3> /dev/null > report
  "$PROGRAM" $command --out /dev/stderr 2>&1 > report | cmp new -
  "$PROGRAM" $command --out /dev/fd/3 2>&1 3>&1 > report | cmp new -

  # Any other pipe is refused.
  { expect_refusal 2 "can't be used here" "$PROGRAM" $command --out /dev/fd/3 3>&1; echo end; } \
    | cat > piped
  echo end | cmp - piped || { head -c 200 piped; exit 1; }
done
