#!/bin/sh
# Tests the output and exit codes of the built program, $PROGRAM. It runs in an empty folder.
set -eu

# Runs a command, saves what it prints in the files out and err, and checks its exit code.
expect_exit() {
  expected_code=$1
  shift
  code=0
  "$@" > out 2> err || code=$?
  if [ "$code" != "$expected_code" ]; then
    echo "$*: expected exit code $expected_code, but got $code: $(cat err)"
    exit 1
  fi
}

expect_text() {
  grep -qF -- "$2" "$1" || { echo "expected '$2' in $1, but got: $(cat "$1")"; exit 1; }
}

cat > lunch <<'END'
nodes tokyo osaka
recipe 1 | 親子丼 | 80 | 鶏肉 卵
recipe 2 | 卵焼き | 90 | 卵
piece 1-1 on tokyo
piece 2-2 on osaka
at 0s search via tokyo top 3 for 卵
at 1s crash osaka
at 1s search via tokyo top 3 for 卵
END
expect_exit 0 "$PROGRAM" lunch
expect_text out 'COMPLETE after'
expect_text out 'PARTIAL after 1s: at least 1 match, missing recipes 2-2'

expect_exit 2 "$PROGRAM" missing
expect_text err 'no such file or folder'

expect_exit 0 "$PROGRAM" --help
expect_text out usage
