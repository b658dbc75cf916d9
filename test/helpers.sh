# What the scripts share. They run in an empty folder, with the built program's path in $PROGRAM.
# This file has no #! line, so it isn't run as a test.

# Runs a command, saves what it prints in the files out and err, and checks its exit code.
expect_exit() {
  expected_code=$1
  shift
  code=0
  "$@" > out 2> err || code=$?
  if [ "$code" != "$expected_code" ]; then
    echo "$*: expected exit code $expected_code, but got $code: $(cat err)"
    exit 1
  fi
}

expect_text() {
  grep -qF -- "$2" "$1" || { echo "expected '$2' in $1, but got: $(cat "$1")"; exit 1; }
}

# Runs a command that should take a few seconds at most. The limit allows for a slow, busy machine.
in_time() {
  start=$(date +%s)
  "$@"
  seconds=$(($(date +%s) - start))
  test "$seconds" -le 20 || { echo "$*: took $seconds seconds"; exit 1; }
}
