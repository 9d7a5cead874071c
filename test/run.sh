#!/bin/sh
# Runs the built program, $PROGRAM, with its C module.
set -eu

# Checks a run's exit code, and that it printed some text.
check() {
  expected_code=$1 text=$2
  shift 2
  code=0
  "$PROGRAM" "$@" > printed 2>&1 || code=$?
  if [ "$code" != "$expected_code" ] || ! grep -qF -- "$text" printed; then
    echo "$*: expected exit code $expected_code and '$text', but got $code: $(tail printed)"
    exit 1
  fi
}

header=name,period_us,execution_us,deadline_us,jitter_us
printf '%s\n' $header fast,10,3,10,0 late,20,4,16,10 > late.csv
printf '%s\n' $header a,10,6,10,0 b,10,5,10,0 > overloaded.csv

check 0 ACCEPTED late.csv
check 0 ACCEPTED - < late.csv
check 1 'NO RANKING' overloaded.csv
check 2 'no such file or folder' missing.csv
check 0 'late  ...#' --span 4 late.csv
test "$(grep -c '^fast  ###\.$' printed)" = 1
check 2 --span --span 0 late.csv
check 0 '      10  fast' --priorities 40:10 late.csv
check 2 '--priorities 7:7 is too narrow' --priorities 7:7 late.csv
check 0 usage --help
grep -q -- '--priorities HIGHEST:LOWEST  spread' printed
grep -q 'optionally locks' printed
test "$(grep -c ' of each timeline (1 to 4294967295)$' printed)" = 1

# A report that was lost mustn't look like success.
code=0
"$PROGRAM" late.csv > /dev/full 2> printed || code=$?
test "$code" = 4
