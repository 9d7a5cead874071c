#!/bin/sh
# Runs the built program on sets whose simulations have hundreds of millions of jobs. The checksums
# are of the reports that come from playing every blocker's run from time 0, which takes minutes.
set -eu

# Each run gets a minute of processor time.
ulimit -t 60

header=name,period_us,execution_us,deadline_us,jitter_us,locks

# The load is 43%, but at the margin the processor is busy for 25 minutes.
echo $header > hourly.csv
awk 'BEGIN {
  for (i = 0; i < 190; i++) printf "fast%d,1000,2,1000,0,l%d:1\n", i, i % 10
  for (i = 0; i < 10; i++) printf "slow%d,3600000000,18000000,3600000000,0,l%d:%d\n", i, i, 90 - i
}' >> hourly.csv
"$PROGRAM" hourly.csv > report
test "$(grep -c '^Margin: +100.0% .* limited by fast163$' report)" = 2
test "$(cksum < report)" = '3852444307 70589'

# The fast tasks overload the processor, so each slow one waits out the minute with its own blocker.
echo $header > overloaded.csv
awk 'BEGIN {
  for (i = 0; i < 133; i++) printf "fast%d,1000,8,1000,%d,l%d:1\n", i, i, i % 50
  for (i = 0; i < 67; i++) printf "slow%d,1000000,900,1000000,0,l%d:%d\n", i, i % 50, 600 - i
  print "minute,60000000,5000,60000000,0,"
}' >> overloaded.csv
code=0
"$PROGRAM" overloaded.csv > report || code=$?
test "$code" = 1
test "$(grep -c ' MISS  *>=60000900 ' report)" = 134
test "$(cksum < report)" = '1631802759 71100'
