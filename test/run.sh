#!/bin/sh
# Runs the built program, $PROGRAM, with its C module.
set -eu
. "$(dirname "$0")/helpers.sh"

# Checks a run's exit code, and that it printed some text.
check() {
  expected_code=$1 text=$2
  shift 2
  expect_exit "$expected_code" "$@"
  if ! grep -qF -- "$text" report errors; then
    echo "$*: expected '$text', but got: $(tail report errors)"
    exit 1
  fi
}

printf '%s\n' $header fast,10,3,10,0 late,20,4,16,10 > late.csv
printf '%s\n' $header a,10,6,10,0 b,10,5,10,0 > overloaded.csv

check 0 ACCEPTED late.csv
check 0 ACCEPTED - < late.csv
check 1 'NO RANKING' overloaded.csv
check 2 'no such file or folder' missing.csv
check 0 'late  ...#' --span 4 late.csv
test "$(grep -c '^fast  ###\.$' report)" = 1
check 2 --span --span 0 late.csv
check 0 '      10  fast' --priorities 40:10 late.csv
check 2 '--priorities 7:7 is too narrow' --priorities 7:7 late.csv
check 0 usage --help
grep -q -- '--priorities HIGHEST:LOWEST  spread' report
grep -q 'optionally locks' report
test "$(grep -c ' of each timeline (1 to 4294967295)$' report)" = 1

# A report that was lost mustn't look like success.
expect_exit_writing_to /dev/full 4 late.csv
