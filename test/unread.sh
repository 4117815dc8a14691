#!/bin/sh
# Samples real timers that are read late, too seldom, or no longer.
set -eu
. "$(dirname "$0")/helpers.sh"

expect_no_advice() {
  if grep -E '^(Proposed|Estimated)' out; then cat out; exit 1; fi
}

printf 'robot 100ms critical\nrobot 200ms 10%%\n' > tolerances
start_robot ctl:works=100,30
for _ in 1 2 3; do
  "$PROGRAM" "$robot" --for 2s --tolerances tolerances > out
  expect_row Proposed ' 100ms +critical +unchanged'
  expect_row Proposed ' 200ms +180-220ms +unchanged'
  expect_row Estimated 'as they run now +10\.00$'
  expect_row Estimated 'proposed periods, started together +10\.00 '
done

echo '* * 10%' > tolerances
start_robot poller:seldom=20,50
"$PROGRAM" "$robot" --for 3s --tolerances tolerances > out
expect_row 'Timers that were left out' 'has expired'
expect_row 'Wakeups that no timer explains' 'poller'
expect_no_advice

# Samples for 3 seconds, and sends the robot the signal $1 after one.
sample_with_signal() {
  "$PROGRAM" "$robot" --for 3s --tolerances tolerances > out &
  sleep 1
  kill "-$1" "$robot"
  status=0
  wait $! || status=$?
  kill -CONT "$robot"
  [ "$status" = 0 ]
}

start_robot mic:timers=20 imu:quits=1
sample_with_signal USR1
expect_row 'Timers that were left out' 'has expired'
expect_row Proposed ' 20ms +18-22ms +22ms'
expect_row Estimated 'as they run now +50\.00$'
expect_row Estimated 'proposed periods, started together +45\.45 '

start_robot mic:quits=20 imu:quits=1
sample_with_signal STOP
[ "$(grep -c 'has expired' out)" = 2 ]
expect_no_advice

# Many timers are watched all at once.
start_robot "forgotten:unread=$(seq -s , 10 0.1 99.9)"
timeout 20 "$PROGRAM" "$robot" --for 1s > out
[ "$(grep -c 'has expired' out)" = 900 ]
