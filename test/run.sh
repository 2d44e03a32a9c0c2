#!/bin/sh
# Tests the output and exit codes of the built program, $PROGRAM. It runs in an empty folder.
set -eu

# Runs a command, saves what it prints in the files out and err, and checks its exit code.
expect_exit() {
  expected_code=$1
  shift
  code=0
  "$@" > out 2> err || code=$?
  if [ "$code" != "$expected_code" ]; then
    echo "$*: expected exit code $expected_code, but got $code: $(cat err)"
    exit 1
  fi
}

expect_text() {
  grep -qF -- "$2" "$1" || { echo "expected '$2' in $1, but got: $(cat "$1")"; exit 1; }
}

echo '{"gateways": [], "phones": [], "texts": []}' > empty.json
expect_exit 0 "$PROGRAM" empty.json
expect_text out '0 texts: 0 confirmed'

expect_exit 0 "$PROGRAM" "$(dirname "$0")/../examples/payday.json"
expect_text out '7 texts: 6 confirmed, 1 expired, 0 stuck. 1 may have arrived twice.'
expect_text out 'code-1  sent in full on nbo-saf, then mba-saf; the phone showed it twice'

# Prints README.md's block of code in this language.
readme_block() {
  sed -n '/^```'"$1"'$/,/^```$/p' "$(dirname "$0")/../README.md" | grep -v '^```'
}

# The example there runs as it's shown.
mkdir tmp
ln -s "$PROGRAM" tmp/main
readme_block sh > example.sh
expect_exit 0 sh example.sh
readme_block text | diff - out

expect_exit 2 "$PROGRAM" missing
expect_text err 'no such file or folder'

expect_exit 0 "$PROGRAM" --help
expect_text out usage

expect_exit 2 "$PROGRAM"
expect_text err 'too few arguments'

expect_exit 3 sh -c '"$0" empty.json >&-' "$PROGRAM"
expect_text err 'the output is incomplete'
