# Helpers for the scripts here and in slow/, which run a command and check how it ends.

# expect_exit CODE COMMAND...
# Leaves the command's standard output in the file `printed`, and its standard error in `errors`.
expect_exit() {
  expected_code=$1
  shift
  code=0
  "$@" > printed 2> errors || code=$?
  if [ "$code" != "$expected_code" ]; then
    echo "$*: expected exit code $expected_code, but got $code: $(cat errors)"
    exit 1
  fi
}

# expect_text FILE TEXT
expect_text() {
  grep -qF -- "$2" "$1" || { echo "expected '$2' in $1, but got: $(cat "$1")"; exit 1; }
}

# expect_refusal CODE MESSAGE COMMAND...
# The command may print no report, and has to leave the file `refused` missing, or as it was. So
# that's the name to give --out.
expect_refusal() {
  refusal_code=$1 message=$2
  shift 2
  had=$(cksum refused 2> /dev/null || echo missing)
  expect_exit "$refusal_code" "$@"
  expect_text errors "$message"
  test ! -s printed || { echo "$*: was refused, but printed: $(head -c 200 printed)"; exit 1; }
  test "$(cksum refused 2> /dev/null || echo missing)" = "$had" \
    || { echo "$*: was refused, but wrote its file"; exit 1; }
}
