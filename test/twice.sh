#!/bin/sh
# Checks that a loose line for a timer's second descriptor doesn't get around the line for its first.
set -eu
. "$(dirname "$0")/helpers.sh"

start_robot motor:twice=100
set -- $(grep -l it_interval /proc/"$robot"/fdinfo/* | sed 's|.*/||')

printf 'robot fd:%s critical\nrobot fd:%s 200%%\n' "$1" "$2" > tolerances
"$PROGRAM" "$robot" --for 1s --tolerances tolerances > out
expect_row Proposed "fd:$1 +100ms +critical +unchanged"
expect_row Proposed "fd:$2 +100ms +1-300ms +unchanged"

printf 'robot fd:%s 10%%\nrobot fd:%s 200%%\n' "$1" "$2" > tolerances
"$PROGRAM" "$robot" --for 1s --tolerances tolerances > out
expect_row Proposed "fd:$1 +100ms +90-110ms +110ms"
expect_row Proposed "fd:$2 +100ms +1-300ms +110ms"

# A forked child has second descriptors too.
start_robot motor:aligned=20,37 helper:fork
printf '* * 10%%\nrobot 37ms critical\n' > tolerances
status=0
"$PROGRAM" "$child" --for 1s --tolerances tolerances > out || status=$?
expect_row Proposed 'helper.* 20ms +18-22ms +unchanged'
expect_row Proposed 'helper.* 37ms +34-40ms +unchanged'
expect_row 'No periods' 'these critical lines match no timer: 2$'
[ "$status" = 2 ]

"$PROGRAM" "$robot" "$child" --for 1s --tolerances tolerances > out
for name in robot helper; do
  expect_row Proposed "$name.* 20ms +18-22ms +22ms"
  expect_row Proposed "$name.* 37ms .* unchanged"
done
