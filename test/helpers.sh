# What the scripts in this folder share.

header=name,period_us,execution_us,deadline_us,jitter_us

# expect_exit CODE ARGUMENTS... runs the built program, and checks its exit code. What it printed is
# left in the files named report and errors.
expect_exit() {
  expect_exit_writing_to report "$@"
}

expect_exit_writing_to() {
  output=$1 expected_code=$2
  shift 2
  code=0
  "$PROGRAM" "$@" > "$output" 2> errors || code=$?
  if [ "$code" != "$expected_code" ]; then
    echo "$*: expected exit code $expected_code, but got $code: $(tail errors)"
    exit 1
  fi
}

# Prints a file whose 133 fast tasks overload the processor. Its 67 slow ones have a different
# blocker each.
overloaded_set() {
  echo $header,locks
  awk 'BEGIN {
    for (i = 0; i < 133; i++) printf "fast%d,1000,8,1000,%d,l%d:1\n", i, i, i % 50
    for (i = 0; i < 67; i++) printf "slow%d,1000000,900,1000000,0,l%d:%d\n", i, i % 50, 600 - i
  }'
}
