#!/bin/sh
# Tests the output and exit codes of the built program, $PROGRAM. It runs in an empty folder.
set -e
set -u

# Runs a command, saves what it prints in the files out and err, and checks its exit code.
expect_exit() {
  expected_code=$1
  shift
  code=0
  "$@" > out 2> err || code=$?
  if [ "$code" != "$expected_code" ]; then
    echo "$*: expected exit code $expected_code, but got $code: $(cat err)"
    exit 1
  fi
}

expect_text() {
  grep -qF -- "$2" "$1" || { echo "expected '$2' in $1, but got: $(cat "$1")"; exit 1; }
}

printf '# MHz Z RI R 50\n100 0.5 0\n' > whip.s1p
echo '10nH, 39nH, 10pF, 33pF' > stock.txt
expect_exit 0 "$PROGRAM" whip.s1p --stock stock.txt --band 100-100MHz
expect_text err 'fit 39 nH in series, then 33 pF in parallel'

# An option's value isn't taken for the sweep, which is the only operand that may be read.
expect_exit 0 "$PROGRAM" --tolerance 5% whip.s1p --stock stock.txt --band 100-100MHz
expect_text err 'fit 39 nH ±5% in series, then 33 pF ±5% in parallel'
expect_exit 0 "$PROGRAM" --span 90-110MHz whip.s1p --stock stock.txt --band 100-100MHz
expect_text err 'fit 39 nH in series, then 33 pF in parallel'

# An input is never replaced, even under another name.
ln -s whip.s1p soft_link
ln stock.txt hard_link
for name in soft_link hard_link; do
  expect_exit 3 "$PROGRAM" whip.s1p --stock stock.txt --band 100-100MHz --out "$name"
  expect_text err 'names one of the input files'
done
expect_text whip.s1p '100 0.5 0'
expect_text stock.txt '10nH, 39nH'

expect_exit 2 "$PROGRAM" missing --stock stock.txt --band 100-100MHz
expect_text err 'no such file or folder'

expect_exit 0 "$PROGRAM" --help
expect_text out usage
