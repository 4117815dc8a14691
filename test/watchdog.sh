#!/bin/sh
# Samples a real watchdog for a whole number of its periods.
set -eu
. "$(dirname "$0")/helpers.sh"

start_robot motor:watchdog=100
printf '* * 10%%\n* 500ms critical\n' > tolerances
for length in 1s 3s 10s; do
  "$PROGRAM" "$robot" --for "$length" --tolerances tolerances > out
  expect_row 'Timers that were left out' 'set again during the sample'
  expect_row Proposed ' 100ms +90-110ms +110ms'
  expect_row Warning 'match no periodic timer: 2$'
  expect_row Estimated 'as they run now +10\.00$'
  expect_row Estimated 'proposed periods, started together +9\.09 '
done
