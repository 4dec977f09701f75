#!/bin/sh
# Tests the output and exit codes of the built program, $PROGRAM. It runs in an empty folder.
set -eu
. "$(dirname "$0")/expect.sh"
. "$(dirname "$0")/images.sh"

echo 'trace home 1' > traces
expect_refusal 1 "isn't a Wren image" "$PROGRAM" pages traces traces
expect_refusal 2 'no such file or folder' "$PROGRAM" pages missing traces

expect_exit 0 "$PROGRAM" --help
expect_text printed usage

# The report mustn't end up in the image.
"$PROGRAM" sample app app.traces --functions 300 --launches 2
expect_refusal 2 '--out is standard output' "$PROGRAM" order app app.traces --out /dev/stdout

# However they're named and joined, the image and the report both arrive whole, or else neither does.
"$PROGRAM" order app app.traces --out image > report
ln -s /dev/stdout link
for name in new out link /dev/stdout /dev/fd/1 /proc/self/fd/1 /dev/stderr; do
  for joined in '> out 2> new' '>> out 2> new' '> out 2>&1' '2> new | cat > out' '2>&1 | cat > out'; do
    # The command can't know where another program writes.
    case "$name $joined" in out*cat*) continue ;; esac
    rm -f new out
    eval "{ \"\$PROGRAM\" order app app.traces --out $name && echo 0 > code || echo \$? > code; } $joined"
    case $(cat code) in
      0) cmp -s image new && cmp -s report out ;;
      2) ! grep -qs -e WREN -e weighted new out ;;
      *) false ;;
    esac || { echo "--out $name $joined: exit code $(cat code), with the wrong output"; exit 1; }
  done
done

"$PROGRAM" order app app.traces --out /dev/null > /dev/null

# The warning for --first mustn't end up in the image, or be lost along with the report.
name=$("$PROGRAM" list app | awk '$1 == "function" { name = $2 } END { print name }')
"$PROGRAM" order app traces --out /dev/stderr 2>&1 > out | cmp app -
"$PROGRAM" order app traces --out /dev/stderr --first "$name" 2>&1 > out | cat > err
expect_text err '--out is standard error'
test "$(wc -l < err)" = 1
test ! -s out
"$PROGRAM" order app traces --out /dev/null --first "$name" > out 2> /dev/null
expect_exit 2 sh -c '"$0" order app traces --out new --first "$1" > /dev/full' "$PROGRAM" "$name"
expect_text errors "warning: --first: $name stays at address"

# A pipe has no traces if its writer failed, or if the image has used it up.
no_traces='/dev/stdin: there are no traces'
false | expect_refusal 1 "$no_traces" "$PROGRAM" order app /dev/stdin --out refused
cat app | expect_refusal 1 "$no_traces" "$PROGRAM" order /dev/stdin /dev/stdin --out refused

# `sample` may be asked for none.
expect_exit 0 "$PROGRAM" sample bare bare.traces --functions 300 --launches 0
test ! -s bare.traces

expect_too_large() {
  echo 'an earlier image' > refused
  for command in "order $1 traces --out refused" "pages $1 traces" "list $1"; do
    expect_refusal 1 "$1: the image is larger than 4 GiB" timeout 20 "$PROGRAM" $command
  done
}

# An image has to fit in the machine's addresses, with its symbols. slow/largest_image.sh has more.
write_image_of_size large 4294967296
expect_exit 0 "$PROGRAM" pages large traces
write_image_of_size large 4294967297
expect_too_large large

# One that wouldn't fit in memory either is refused all the same.
cp app large
truncate -s 200G large
expect_too_large large
rm large

# A file that's mostly a hole may be larger than any list. Few file systems allow one, but tmpfs does.
if huge=$(mktemp -p /dev/shm 2> /dev/null); then
  trap 'rm -f "$huge"' EXIT
  if truncate -s 100P "$huge" 2> /dev/null; then
    expect_refusal 2 'too large' "$PROGRAM" pages "$huge" traces

    # A file that's no image is refused, even if it wouldn't fit in memory.
    truncate -s 100T "$huge"
    for command in "order $huge traces --out refused" "pages $huge traces" "list $huge"; do
      expect_refusal 1 "isn't a Wren image" "$PROGRAM" $command
    done

    # An image is too large for the machine up to 2^48 bytes, and after that too large to open.
    cp app "$huge"
    truncate -s 256T "$huge"
    expect_too_large "$huge"
    truncate -s +1 "$huge"
    expect_refusal 2 'too large' "$PROGRAM" list "$huge"
  fi
fi
