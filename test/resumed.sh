#!/bin/sh
# Samples a real process that's stopped for 3 of the 10 seconds, and whose timer stays periodic.
set -eu
. "$(dirname "$0")/helpers.sh"

echo '* * 10%' > tolerances

# This kind of thread waits in read. One that waits in epoll_wait would fail when it's resumed.
start_robot mic:quits=20
"$PROGRAM" "$robot" --tolerances tolerances > out &
sleep 3
kill -STOP "$robot"
sleep 3
kill -CONT "$robot"
wait $!

expect_row 'Periodic timers' ' 20ms +none at this rate'
expect_row 'Wakeups that no timer explains' 'mic\[[0-9]+\] +3[3-6]\.'
expect_row Proposed ' 20ms +18-22ms +22ms'
expect_row Estimated 'as they run now +50\.00$'
expect_row Estimated 'same periods, started together +50\.00 '
expect_row Estimated 'proposed periods, started together +45\.45 '
