#!/bin/sh
# Carries 1,000 traces between images of 100,000 functions, and tries pipes and changing files.
set -eu
. "$(dirname "$0")/expect.sh"
export LC_ALL=C

# Each of these takes about a second. The limit leaves room for a slow and busy machine.
carry() { timeout 30 "$PROGRAM" carry "$@"; }

expect_last_line() {
  last=$(tail -n 1 printed)
  test "$last" = "$1" || { echo "expected '$1', but got: $last"; exit 1; }
}

# The functions are `main`, PREFIX1, PREFIX2 and so on, and each calls the next. Their plain
# instructions rise by STEP, so if that's 0 they all have one shape.
write_chain() {
  awk -v prefix="$2" -v step="$3" -v count=100000 '
    function le32(n) { printf "%c%c%c%c", n % 256, int(n / 256) % 256, int(n / 65536) % 256, 0 }
    BEGIN {
      printf "WREN"; le32(24); le32(3 * count); le32(0); le32(0); le32(count)
      for (id = 0; id < count; id++) { le32(id + 1 < count ? 13 : 1); le32(id * step); le32(0) }
      for (id = 0; id < count; id++) {
        name = id ? prefix id : "main"
        le32(12); le32(length(name)); printf "%s", name
      }
    }' > "$1"
}

# Each trace has `main`, and then COUNT functions that are STRIDE apart.
print_traces() {
  awk -v prefix="$1" -v count="$2" -v stride="$3" 'BEGIN {
    for (trace = 0; trace < 1000; trace++) {
      print "trace t" trace, trace "\nmain"
      for (k = 0; k < count; k++) print prefix (1 + trace % stride + k * stride)
    }
  }'
}

print_traces old 4000 24 > old.traces

# Every function but `main` is renamed.
write_chain old.img old 4
write_chain new.img new 4
expect_exit 0 carry old.img new.img old.traces --out new.traces
expect_last_line 'functions: 1 kept, 99999 renamed, 0 gone, 0 added'
print_traces new 4000 24 | cmp - new.traces
"$PROGRAM" order new.img new.traces --out fast.img > /dev/null

# Ordering the new build doesn't change the report.
mv printed expected
expect_exit 0 carry old.img fast.img old.traces --out /dev/null
cmp expected printed

# With one shape nothing is renamed, and each trace gains the chain's first 1,000 links.
write_chain old.img old 0
write_chain new.img new 0
expect_exit 0 carry old.img new.img old.traces --out new.traces --max-gone 100 --depth 1000
expect_last_line 'functions: 1 kept, 0 renamed, 99999 gone, 99999 added'
print_traces new 1000 1 | cmp - new.traces

# Any input may be a pipe.
"$PROGRAM" sample app.img app.traces --functions 2000 --launches 8
expect_exit 0 carry app.img app.img app.traces --out expected
for inputs in '/dev/stdin app.img app.traces' 'app.img /dev/stdin app.traces'; do
  cat app.img | expect_exit 0 carry $inputs --out piped
  cmp expected piped
done
cat app.traces | expect_exit 0 carry app.img app.img /dev/stdin --out piped
cmp expected piped

expect_refusal 1 'too different: 96000 of the 96001' carry old.img new.img old.traces --out refused
expect_refusal 2 '--out is standard output' carry app.img app.img app.traces --out /dev/stdout
cat app.img | expect_refusal 1 "isn't a Wren image" carry /dev/stdin /dev/stdin app.traces -o refused

cp app.img large.img
truncate -s 200G large.img
expect_refusal 1 'large.img: the image is larger than 4 GiB' \
  carry app.img large.img app.traces -o refused
rm large.img

# Nothing is written if an image changes after it's checked, which is before the traces are opened.
mkfifo late
expect_refusal 2 late carry app.img app.img app.traces --out late
for name in first.img second.img; do
  for change in "printf x >> $name" ": > $name" "tr '\\0' '\\377' < app.img > $name"; do
    cp app.img first.img
    cp app.img second.img
    timeout 20 sh -c "exec > late; $change; cat app.traces" &
    expect_refusal 2 "$name\": it has changed" carry first.img second.img late --out refused
    wait
  done
done
