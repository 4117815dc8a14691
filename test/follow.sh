#!/bin/sh
# Follows a proposal on a real process, and checks that its wakeups drop to the estimate.
set -eu
. "$(dirname "$0")/helpers.sh"

printf 'robot * 10%%\nrobot 50ms critical\n' > tolerances
start_robot loop:timers=50,93,230
"$PROGRAM" "$robot" --for 4s --tolerances tolerances > out
expect_row Threads 'loop\[[0-9]+\] +3[2-5]\.[0-9]+ '
expect_row Proposed ' 50ms +critical +unchanged'
expect_row Proposed ' 93ms +84-102ms +100ms'
expect_row Proposed ' 230ms +207-253ms +250ms'
expect_row Estimated 'proposed periods, started together +20\.00 '

start_robot loop:aligned=50,100,250
"$PROGRAM" "$robot" --for 4s --tolerances tolerances > out
expect_row Threads 'loop\[[0-9]+\] +(19|20)\.[0-9]+ '
expect_row Estimated 'as they run now +20\.00'
expect_row Estimated 'proposed periods, started together +20\.00 +0 +0%'
