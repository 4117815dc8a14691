#!/bin/sh
# Checks the estimate for now on real timers whose phases are known.
set -eu
. "$(dirname "$0")/helpers.sh"

start_robot "loop:aligned=$(seq -s , -f 20+%g 0 14),$(seq -s , -f 21+%g 0 14)"
"$PROGRAM" "$robot" --for 1s > out
expect_row Estimated 'as they run now +928\.57$'
expect_row Estimated 'same periods, started together +95\.24 '

start_robot loop:aligned=100,50+0.045,100+0.09
"$PROGRAM" "$robot" --for 1s > out
expect_row Estimated 'as they run now +30\.00$'
expect_row Estimated 'same periods, started together +20\.00 '

# These tick nearly 10,000 times a second, and all three estimates have to go through every tick.
start_robot "loop:timers=$(seq -s , 60.333333 0.1 160)"
echo '* * 0.1%' > tolerances
sh -c '"$PROGRAM" "$0" --for 1s --tolerances tolerances > out; times' "$robot" > times
expect_row Estimated 'as they run now +6[56][0-9][0-9]\.'

# The scripts run side by side, so it's the CPU time that has to be under 5 seconds.
cat times
tail -n 1 times | tr ms '  ' | awk '{ exit !(($1 + $3) * 60 + $2 + $4 < 5) }'
