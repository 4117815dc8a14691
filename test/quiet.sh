#!/bin/sh
# Folds the quiet threads of a real process that has 1,000 of them, beside some that aren't.
set -eu
. "$(dirname "$0")/helpers.sh"

start_robot vision:spin mic:timers=40 $(seq -f 'idle%g:sleep=600000' 999)
timeout 60 "$PROGRAM" "$robot" --for 3s --quiet-below 1 > out
expect_row Sampled '^Sampled 1,002 threads of 1 process'
expect_row Threads 'vision\[[0-9]+\] +0\.00 +[0-9]+% +NEVER SLEEPS'
expect_row Threads 'mic\['
expect_row 'Not shown' '^Not shown: 1,000 quiet threads, with 0\.00 wakeups a second in all\.$'
expect_row 'Periodic timers' ' 40ms +mic'
if grep idle out; then exit 1; fi

"$PROGRAM" --help | grep -q -- '--quiet-below RATE'
