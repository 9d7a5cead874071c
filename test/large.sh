#!/bin/sh
# Runs the built program on many tasks, and on the longest times.
set -eu

header=name,period_us,execution_us,deadline_us,jitter_us
longest=4294967295

echo $header > many.csv
awk 'BEGIN {
  for (i = 1; i <= 2000; i++) {
    size = 1 + i % 100
    printf "t%d,%d,%d,%d,%d\n", i, 20000 * size, 4 * size, 20000 * size, 1400 * size * (i % 7)
  }
}' >> many.csv
"$PROGRAM" many.csv > report

# Prints the priorities and names in the report's table under a heading.
ranking_under() {
  sed -n "/^$1/,/^Margin/p" report | awk '$1 ~ /^[0-9]+$/ { print $1, $2 }'
}

# That ranking, as it's printed, has each priority once and each task once.
check_ranking() {
  heading=$1 count=$2
  ranking_under "$heading" > ranking
  seq "$count" > priorities
  cut -d ' ' -f 1 ranking | diff - priorities
  sed 1d many.csv | cut -d , -f 1 | sort > names
  cut -d ' ' -f 2 ranking | sort | diff - names
}

check_ranking 'New ranking' 2000

# Over the widest range, the tasks keep their order and are spread by the formula.
awk '{ print 65535 - int((NR - 1) * 65535 / 1999), $2 }' ranking > spread
"$PROGRAM" --priorities 65535:0 many.csv > report
ranking_under 'New ranking' | diff - spread

# One task more than that range has numbers for is refused, before any is ranked.
echo $header > crowd.csv
seq 65537 | sed 's/.*/t&,1000000,1,1000000,0/' >> crowd.csv
code=0
"$PROGRAM" --priorities 0:65535 crowd.csv > report 2> error || code=$?
test "$code" = 2
test ! -s report
grep -q -- '--priorities 0:65535 is too narrow to give each of 65537 tasks' error

# Two tasks that clash are picked out from all the others.
printf '%s\n' left,20000,3,5,0 right,20000,3,5,0 >> many.csv
code=0
"$PROGRAM" many.csv > report || code=$?
test "$code" = 1
grep -q 'can miss its deadline: left, right$' report

# The closest ranking has all the others too, and it's accepted once its margin is cut.
check_ranking 'Closest ranking' 2002
sed -n '/^Closest ranking/,$p' report | grep -q '^Margin: -33.4% '
awk -F , -v OFS=, 'NR > 1 { $3 = int(($3 * 666 + 999) / 1000) } 1' many.csv > cut.csv
"$PROGRAM" cut.csv > report
ranking_under 'New ranking' | diff - ranking

# A thousand tasks fill the processor exactly, and one more is too many.
echo $header > full.csv
seq 1000 | sed 's/.*/t&,7000,7,7000,0/' >> full.csv
"$PROGRAM" full.csv > report
test "$(grep -c '^Margin: +0.0% ' report)" = 2
echo extra,7000,1,7000,0 >> full.csv
code=0
"$PROGRAM" full.csv > report || code=$?
test "$code" = 1

# The slow task gets a microsecond in each of the fast one's four million periods.
printf '%s\n' $header fast,1000,999,1000,0 slow,$longest,4000000,$longest,0 > long.csv
"$PROGRAM" long.csv > report
grep -q ' 4000000000  4000000000$' report

# With no microsecond to spare, every job is played up to the longest deadline there can be.
printf '%s\n' $header fast,1000,1000,1000,0 slow,$longest,1,$longest,0 > starved.csv
code=0
"$PROGRAM" starved.csv > report || code=$?
test "$code" = 1
sed -n '/^Closest ranking/,$p' report > closest
grep -q '^Margin: -0.1% ' closest
grep -q "simulated until $longest\$" closest
sed 's/^fast,1000,1000,/fast,1000,999,/' starved.csv > cut.csv
"$PROGRAM" cut.csv > report

# Two hundred tasks, with periods from 1 ms to 1 s, each take some of fifty locks.
echo $header,locks > many.csv
awk 'BEGIN {
  for (i = 0; i < 200; i++) {
    period = int(1000 * 1000 ^ (i / 199) + 0.5)
    execution = int(period / 350)
    locks = ""
    for (lock = i % 5; lock < 50; lock += 5) {
      locks = locks " l" lock ":" (1 + (i * lock) % (execution < 300 ? execution : 300))
    }
    printf "t%d,%d,%d,%d,%d,%s\n", i, period, execution, period, period / 20 * (i % 3), locks
  }
}' >> many.csv
"$PROGRAM" many.csv > report
check_ranking 'New ranking' 200
test "$(grep '^Ceilings: ' report | tr , '\n' | wc -l)" = 100

# The fast tasks overload the processor, and each slow one has its own blocker.
echo $header,locks > many.csv
awk 'BEGIN {
  for (i = 0; i < 133; i++) printf "fast%d,1000,8,1000,%d,l%d:1\n", i, i, i % 50
  for (i = 0; i < 67; i++) printf "slow%d,1000000,900,1000000,0,l%d:%d\n", i, i % 50, 600 - i
}' >> many.csv
code=0
"$PROGRAM" many.csv > report || code=$?
test "$code" = 1
check_ranking 'Closest ranking' 200

# An execution time and its blocking may add up to more than 32 bits.
printf '%s\n' $header,locks a,$longest,2,$longest,0,bus:1 \
  b,$longest,$longest,$longest,0,bus:$longest > wide.csv
code=0
"$PROGRAM" wide.csv > report || code=$?
test "$code" = 1
grep -q " MISS  *>=4294967297  $longest  b (bus)\$" report
