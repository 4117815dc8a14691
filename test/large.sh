#!/bin/sh
# Samples a real process with 1,000 threads and 600 timers, and checks every proposed period. Then it
# does so again with a loop declared in each of the 598 threads that only sleep.
set -eu
. "$(dirname "$0")/helpers.sh"

threads="loop:timers=$(seq -s , 503 11 2692)"
for i in $(seq 400); do threads="$threads timer$i:timers=$((300 + i * 7))"; done
for i in $(seq 598); do threads="$threads sleeper$i:sleep=$((1000 + i))"; done
printf 'robot * 2%%\nrobot 370ms critical\n' > tolerances

start_robot $threads
timeout 60 "$PROGRAM" "$robot" --for 2s --tolerances tolerances > out
expect_row Sampled '^Sampled 1,000 threads of 1 process'
expect_row Proposed ' 370ms +critical +unchanged'

# Checks the periods of the timers whose names start with $1, of which there are $2.
check_periods() {
  sed -n '/^Proposed/,/^$/p' out | awk -v kind="^$1" -v count="$2" '
    $2 ~ kind { timers++ }
    $2 ~ kind && $5 != "unchanged" {
      changed++
      change = $5 - $3
      if ($5 !~ /^[0-9]+ms$/ || change * 50 > $3 + 0 || -change * 50 > $3 + 0) { print "bad: " $0; bad++ }
    }
    END { print timers " timers, " changed " changed"; exit !(timers == count && changed > 0 && !bad) }'
}

check_periods fd: 600

for i in $(seq 598); do echo "robot loop:sleeper$i@$((1000 + i))ms 10%"; done >> tolerances
timeout 60 "$PROGRAM" "$robot" --for 8s --tolerances tolerances > out
check_periods fd: 600
check_periods loop: 598
