#!/bin/sh
# Tests the output and exit codes of the built program, $PROGRAM. It runs in an empty folder.
set -eu

# Runs a command, saves what it prints in the files out and err, and checks its exit code.
expect_exit() {
  expected_code=$1
  shift
  code=0
  "$@" > out 2> err || code=$?
  if [ "$code" != "$expected_code" ]; then
    echo "$*: expected exit code $expected_code, but got $code: $(cat err)"
    exit 1
  fi
}

expect_text() {
  grep -qF -- "$2" "$1" || { echo "expected '$2' in $1, but got: $(cat "$1")"; exit 1; }
}

echo 'rope 0,0 9,0' > line
expect_exit 0 "$PROGRAM" crossings line
expect_text out 'never crosses'

cat > hitch <<'END'
post 50,0 radius 15
rope -50,40 40,35 85,0 50,-35 15,0 60,35 150,40
crossings under
END
expect_exit 0 "$PROGRAM" lesson hitch -o hitch.svg
expect_text hitch.svg 'round the post'
expect_exit 0 "$PROGRAM" lesson - < hitch
cmp out hitch.svg

expect_exit 1 "$PROGRAM" lesson hitch -o hitch
expect_text hitch 'crossings under'
expect_exit 1 "$PROGRAM" lesson - -o hitch < hitch
expect_text hitch 'crossings under'

expect_exit 2 "$PROGRAM" crossings missing
expect_text err 'no such file or folder'

expect_exit 0 "$PROGRAM" --help
expect_text out usage
