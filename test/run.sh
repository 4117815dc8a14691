#!/bin/sh
# Samples a real process that has one thread of each kind.
set -eu
. "$(dirname "$0")/helpers.sh"

start_robot vision:spin poller:sleep=70 mic:timers=40 loop:aligned=25,100 forgotten:unread=10
"$PROGRAM" "$robot" --for 3s > out
expect_row Threads 'vision\[[0-9]+\] +0\.00 +[0-9]+% +NEVER SLEEPS'
expect_row Threads 'poller\[[0-9]+\] +1[2-4]\.[0-9]+ +[0-9]+% +wakes'
expect_row Threads "robot\[$robot\] +0\.00 +0% +quiet"
expect_row 'Periodic timers' ' 40ms +mic'
expect_row 'Periodic timers' ' 25ms +loop'
expect_row 'Periodic timers' ' 100ms +loop'
expect_row 'Wakeups that no timer explains' 'poller'
expect_row 'Timers that were left out' 'has expired'

"$PROGRAM" --help | grep -q usage
