#!/bin/sh
# Runs the built program on sets whose simulations have hundreds of millions of jobs. The checksums
# are of the reports that come from playing every blocker's run from time 0, which takes minutes.
set -eu
. "$(dirname "$0")/helpers.sh"

# Each run gets a minute of processor time.
ulimit -t 60

# The load is 43%, but at the margin the processor is busy for 25 minutes.
echo $header,locks > hourly.csv
awk 'BEGIN {
  for (i = 0; i < 190; i++) printf "fast%d,1000,2,1000,0,l%d:1\n", i, i % 10
  for (i = 0; i < 10; i++) printf "slow%d,3600000000,18000000,3600000000,0,l%d:%d\n", i, i, 90 - i
}' >> hourly.csv
expect_exit 0 hourly.csv
test "$(grep -c '^Margin: +100.0% .* limited by fast163$' report)" = 2
test "$(cksum < report)" = '3852444307 70589'

# The fast tasks overload the processor, so each slow one waits out the minute with its own blocker.
overloaded_set > overloaded.csv
echo minute,60000000,5000,60000000,0, >> overloaded.csv
expect_exit 1 overloaded.csv
test "$(grep -c ' MISS  *>=60000900 ' report)" = 134
test "$(cksum < report)" = '1631802759 71100'
