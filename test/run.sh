#!/bin/sh
# Tests the output and exit codes of the built program, $PROGRAM. It runs in an empty folder.
set -eu

# Runs a command, saves what it prints in the files out and err, and checks its exit code.
expect_exit() {
  expected_code=$1
  shift
  code=0
  "$@" > out 2> err || code=$?
  if [ "$code" != "$expected_code" ]; then
    echo "$*: expected exit code $expected_code, but got $code: $(cat err)"
    exit 1
  fi
}

expect_text() {
  grep -qF -- "$2" "$1" || { echo "expected '$2' in $1, but got: $(cat "$1")"; exit 1; }
}

# Each command in README.md has to print what's shown there.
project=$(dirname "$0")/..
sed -n '/^```text$/,/^```$/p' "$project/README.md" | grep -v '^```' > expected
sed -n 's|^    tmp/valveswing ||p' "$project/README.md" > examples
ln -s "$project/example" example
while read -r arguments; do
  eval "expect_exit 0 \"\$PROGRAM\" $arguments"
  cat out >> printed
done < examples
diff expected printed

expect_exit 0 "$PROGRAM" "$project/example" --cycles 5
expect_text out 'Found 0 swings'

if [ -w /dev/full ]; then
  expect_exit 3 sh -c '"$0" "$1" > /dev/full' "$PROGRAM" "$project/example"
  expect_text err 'the report is incomplete'
fi

expect_exit 2 "$PROGRAM" missing
expect_text err 'no such file or folder'

expect_exit 0 "$PROGRAM" --help
expect_text out usage
