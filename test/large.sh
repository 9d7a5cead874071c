#!/bin/sh
# Runs the built program on many tasks, and on the longest times.
set -eu
. "$(dirname "$0")/helpers.sh"

longest=4294967295

echo $header > many.csv
awk 'BEGIN {
  for (i = 1; i <= 2000; i++) {
    size = 1 + i % 100
    printf "t%d,%d,%d,%d,%d\n", i, 20000 * size, 4 * size, 20000 * size, 1400 * size * (i % 7)
  }
}' >> many.csv
expect_exit 0 many.csv

# Prints the priorities and names in the report's table under a heading.
ranking_under() {
  sed -n "/^$1/,/^Margin/p" report | awk '$1 ~ /^[0-9]+$/ { print $1, $2 }'
}

# That ranking, as it's printed, has each priority once and each of the file's tasks once.
check_ranking() {
  heading=$1 file=$2 count=$3
  ranking_under "$heading" > ranking
  seq "$count" > priorities
  cut -d ' ' -f 1 ranking | diff - priorities
  sed 1d "$file" | cut -d , -f 1 | sort > names
  cut -d ' ' -f 2 ranking | sort | diff - names
}

check_ranking 'New ranking' many.csv 2000

# Over the widest range, the tasks keep their order and are spread by the formula.
awk '{ print 65535 - int((NR - 1) * 65535 / 1999), $2 }' ranking > spread
expect_exit 0 --priorities 65535:0 many.csv
ranking_under 'New ranking' | diff - spread

# One task more than that range has numbers for is refused, before any is ranked.
echo $header > crowd.csv
seq 65537 | sed 's/.*/t&,1000000,1,1000000,0/' >> crowd.csv
expect_exit 2 --priorities 0:65535 crowd.csv
test ! -s report
grep -q -- '--priorities 0:65535 is too narrow to give each of 65537 tasks' errors

# Two rivals are picked out from all the other tasks.
printf '%s\n' left,20000,3,5,0 right,20000,3,5,0 | cat many.csv - > rivals.csv
expect_exit 1 rivals.csv
grep -q 'can miss its deadline: left, right$' report

# The closest ranking has all the others too, and it's accepted once its margin is cut.
check_ranking 'Closest ranking' rivals.csv 2002
sed -n '/^Closest ranking/,$p' report | grep -q '^Margin: -33.4% '
awk -F , -v OFS=, 'NR > 1 { $3 = int(($3 * 666 + 999) / 1000) } 1' rivals.csv > rivals_cut.csv
expect_exit 0 rivals_cut.csv
ranking_under 'New ranking' | diff - ranking

# A thousand tasks fill the processor exactly, and one more is too many.
echo $header > full.csv
seq 1000 | sed 's/.*/t&,7000,7,7000,0/' >> full.csv
expect_exit 0 full.csv
test "$(grep -c '^Margin: +0.0% ' report)" = 2
echo extra,7000,1,7000,0 >> full.csv
expect_exit 1 full.csv

# The slow task gets a microsecond in each of the fast one's four million periods.
printf '%s\n' $header fast,1000,999,1000,0 slow,$longest,4000000,$longest,0 > long.csv
expect_exit 0 long.csv
grep -q ' 4000000000  4000000000$' report

# With no microsecond to spare, every job is played up to the longest deadline there can be.
printf '%s\n' $header fast,1000,1000,1000,0 slow,$longest,1,$longest,0 > starved.csv
expect_exit 1 starved.csv
sed -n '/^Closest ranking/,$p' report > closest
grep -q '^Margin: -0.1% ' closest
grep -q "simulated until $longest\$" closest
sed 's/^fast,1000,1000,/fast,1000,999,/' starved.csv > starved_cut.csv
expect_exit 0 starved_cut.csv

# Two hundred tasks, with periods from 1 ms to 1 s, each take some of fifty locks.
echo $header,locks > locks.csv
awk 'BEGIN {
  for (i = 0; i < 200; i++) {
    period = int(1000 * 1000 ^ (i / 199) + 0.5)
    execution = int(period / 350)
    locks = ""
    for (lock = i % 5; lock < 50; lock += 5) {
      locks = locks " l" lock ":" (1 + (i * lock) % (execution < 300 ? execution : 300))
    }
    printf "t%d,%d,%d,%d,%d,%s\n", i, period, execution, period, period / 20 * (i % 3), locks
  }
}' >> locks.csv
expect_exit 0 locks.csv
check_ranking 'New ranking' locks.csv 200
test "$(grep '^Ceilings: ' report | tr , '\n' | wc -l)" = 100

# Overloaded, 200 tasks with locks still get a whole closest ranking.
overloaded_set > overloaded.csv
expect_exit 1 overloaded.csv
check_ranking 'Closest ranking' overloaded.csv 200

# An execution time and its blocking may add up to more than 32 bits.
printf '%s\n' $header,locks a,$longest,2,$longest,0,bus:1 \
  b,$longest,$longest,$longest,0,bus:$longest > wide.csv
expect_exit 1 wide.csv
grep -q " MISS  *>=4294967297  $longest  b (bus)\$" report
