#!/bin/sh
# Checks the estimate for now on real timers whose phases are known.
set -eu
. "$(dirname "$0")/helpers.sh"

start_robot "loop:aligned=$(seq -s , -f 20+%g 0 14),$(seq -s , -f 21+%g 0 14)"
"$PROGRAM" "$robot" --for 1s > out
expect_row Estimated 'as they run now +928\.57$'
expect_row Estimated 'same periods, started together +95\.24 '

start_robot loop:aligned=100,50+0.045,100+0.09
"$PROGRAM" "$robot" --for 1s > out
expect_row Estimated 'as they run now +30\.00$'
expect_row Estimated 'same periods, started together +20\.00 '
