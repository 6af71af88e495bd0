#!/bin/sh
# Tests the output and exit codes of the built program, $PROGRAM. It runs in an empty folder.
set -eu

# Runs a command, saves what it prints in the files out and err, and checks its exit code.
expect_exit() {
  expected_code=$1
  shift
  code=0
  "$@" > out 2> err || code=$?
  if [ "$code" != "$expected_code" ]; then
    echo "$*: expected exit code $expected_code, but got $code: $(cat err)"
    exit 1
  fi
}

expect_text() {
  grep -qF -- "$2" "$1" || { echo "expected '$2' in $1, but got: $(cat "$1")"; exit 1; }
}

printf '1. Who?\n2. How?\n' > asked
printf '{{answer 1}}We are. {{note secret}}{{end}}\n' > draft
expect_exit 1 "$PROGRAM" asked draft
expect_text out 'Question 2 is not answered: How?'

printf '{{answer 2 see 1}}As above.{{end}}\n' >> draft
expect_exit 0 "$PROGRAM" asked draft
expect_text out 'No gaps'

expect_exit 0 "$PROGRAM" asked draft --out bid/final
printf 'We are.\nAs above.\n' | diff - bid/final/proposal.md
expect_text bid/final/answers.md '| 2 | How? | covered | line 1 | 1 | 4 |  |'
diff out bid/final/gaps.txt

expect_exit 0 "$PROGRAM" --show 2 asked draft
echo 'We are.' | diff - out
diff err bid/final/gaps.txt

# The draft is safe even if an output's name is a link to it.
cp draft original
ln -s draft proposal.md
expect_exit 2 "$PROGRAM" asked draft --out .
diff original draft

expect_exit 2 "$PROGRAM" asked missing
expect_text err 'no such file or folder'

expect_exit 0 "$PROGRAM" --help
expect_text out usage
