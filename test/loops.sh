#!/bin/sh
# Declares a real loop of each kind, and follows a proposal for two of them.
set -eu
. "$(dirname "$0")/helpers.sh"

printf 'robot loop:%s 10%%\n' link@25ms beacon@70ms gauge@250ms dsp@40ms vision@30ms log@4s > tolerances
start_robot link:rearm=25 beacon:sleep=70 gauge:posix=250 dsp:poll=100 vision:spin log:sleep=4000
"$PROGRAM" "$robot" --for 4s --tolerances tolerances > out
expect_row 'Timers that were left out' ' fd:[0-9]+ +has no interval'
expect_row 'Timers that were left out' ' loop:dsp\[[0-9]+\] +its thread wakes too seldom'
expect_row 'Timers that were left out' ' loop:vision\[[0-9]+\] +its thread wakes too seldom'
expect_row 'Timers that were left out' ' loop:log\[[0-9]+\] +needs a longer sample'
expect_row 'Wakeups that no timer explains' ' dsp\['
expect_row Proposed ' loop:link\[[0-9]+\] +25ms +23-27ms +unchanged'
expect_row Proposed ' loop:beacon\[[0-9]+\] +70ms +63-77ms +75ms'
expect_row Proposed ' loop:gauge\[[0-9]+\] +250ms +225-275ms +unchanged'
expect_row Warning 'match no periodic timer: 4, 5, 6$'
expect_row Estimated 'same periods, started together +51\.43 '
expect_row Estimated 'proposed periods, started together +40\.00 '

printf 'robot loop:exec@50ms critical\nrobot loop:exec@93ms 10%%\n' > tolerances
start_robot exec:absolute=50,93
"$PROGRAM" "$robot" --for 4s --tolerances tolerances > out
expect_row Proposed ' 93ms +84-102ms +100ms'
expect_row Estimated 'as they run now +30\.[5-7]'
expect_row Estimated 'proposed periods, started together +20\.00 '

printf 'robot loop:exec@50ms critical\nrobot loop:exec@100ms 10%%\n' > tolerances
start_robot exec:absolute=50,100
"$PROGRAM" "$robot" --for 4s --tolerances tolerances > out
expect_row Threads 'exec\[[0-9]+\] +(19|20)\.[0-9]+ '
expect_row Estimated 'as they run now +20\.'
expect_row 'Loops count' 'sharing no ticks now'
