#!/bin/sh
# Follows a proposal beside a real 30 Hz timer, and samples 600 timers whose periods aren't whole.
set -eu
. "$(dirname "$0")/helpers.sh"

printf 'robot * 10%%\nrobot 33.333333ms critical\n' > tolerances
start_robot loop:aligned=33.333333,105
"$PROGRAM" "$robot" --for 4s --tolerances tolerances > out
expect_row Proposed ' 105ms +95-115ms +100ms'
expect_row Estimated 'same periods, started together +39\.05 '
expect_row Estimated 'proposed periods, started together +30\.00 '

start_robot loop:aligned=33.333333,100
"$PROGRAM" "$robot" --for 4s --tolerances tolerances > out
expect_row Threads 'loop\[[0-9]+\] +(29|30)\.[0-9]+ '
expect_row 'Periodic timers' ' 33\.333333ms +loop'
expect_row 'Periodic timers' ' 100ms +loop'
expect_row Proposed ' 100ms +90-110ms +unchanged'
expect_row Estimated 'as they run now +30\.00'
expect_row Estimated 'proposed periods, started together +30\.00 +0 +0%'

start_robot camera:aligned=33.333333 "loop:timers=$(seq -s , 300.333333 7 4487)"
timeout 60 "$PROGRAM" "$robot" --for 1s --tolerances tolerances > out
expect_row Proposed ' 33\.333333ms +critical +unchanged'
expect_row Estimated 'proposed periods, started together +3[0-9]\.'
