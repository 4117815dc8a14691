#!/bin/sh
# Checks that sampling a real process wakes none of its threads, and takes no tick from its timer.
set -eu
. "$(dirname "$0")/helpers.sh"

state() {
  grep -E '^(State|voluntary_ctxt_switches|nonvoluntary_ctxt_switches):' /proc/"$robot"/task/*/status
  grep -E '^(ticks|it_value|it_interval):' /proc/"$robot"/fdinfo/*
}

start_robot forgotten:unread=10

# On a busy machine, the threads may still be on their way to sleep.
for _ in $(seq 100); do
  state > before
  if [ "$(grep -c 'State:.S' before)" = 2 ] && grep -q 'ticks: 1' before; then break; fi
  sleep 0.1
done

"$PROGRAM" "$robot" --for 1s > out
expect_row 'Timers that were left out' 'has expired'
state > after
grep -q 'ticks: 1' after
diff before after
