# What the scripts in this folder share. It has no #! line, so it isn't run as a test.

# expect_exit CODE ARGUMENTS... runs the built program, and stops the script unless it exits with
# CODE. The program's standard error is left in the file err.
expect_exit() {
  expected_code=$1
  shift
  code=0
  "$PROGRAM" "$@" 2> err || code=$?
  if [ "$code" != "$expected_code" ]; then
    echo "$*: expected exit code $expected_code, but got $code: $(cat err)" >&2
    exit 1
  fi
}
