#!/bin/sh
# Samples real processes whose work is done by threads that don't last through the sample.
set -eu
. "$(dirname "$0")/helpers.sh"

# Prints the robot's CPU time in hundredths of a second, and the time in the same unit.
clocks() { echo "$(awk '{ print $14 + $15 }' /proc/"$robot"/stat) $(($(date +%s%N) / 10000000))"; }

# Samples for 3 seconds, and checks that the first row is the unmeasured one. That's $1 on an idle
# machine. But the scripts run side by side, so the rows have to add up to what the robot really got.
expect_first_row() {
  before=$(clocks)
  "$PROGRAM" "$robot" --for 3s > out
  after=$(clocks)
  expect_row 'The wakeups' "couldn't be measured aren't counted"
  sed -n '/^Threads, most/,/^$/p' out | awk -v clocks="$before $after" '
    NR == 3 { is_right = $2 == "(unmeasured)" && $3 == "-"; share = $4 + 0; state = $5 }
    NR >= 3 { total += $4 }
    END {
      split(clocks, c, " ")
      cpu = c[3] - c[1]
      beyond = c[4] - c[2] - 300
      is_right = is_right && 100 * (cpu - beyond) / (300 + beyond) - 3 <= total && total <= cpu / 3 + 3
      exit !(is_right && (share == 50 || state == (share > 50 ? "BUSY" : "wakes")))
    }' || {
    echo "expected an unmeasured row of about $1, between $before and $after, in:"
    cat out
    exit 1
  }
}

start_robot worker:series=0
expect_first_row 100%

start_robot worker:series=80
expect_first_row 20%

start_robot worker:late=1000
kill -USR1 "$robot"
expect_first_row 67%
expect_row "Threads that couldn't" 'worker.* started during the sample'

# Each of these threads uses less than the hundredth of a second in which its stat file counts.
start_robot vision:spin $(seq -f 'sleeper%g:sleep=100' 1000)
"$PROGRAM" "$robot" --for 3s > out
sed -n 5p out | grep -q 'vision.*NEVER SLEEPS'
if grep unmeasured out; then exit 1; fi

# The threads that last don't hide a little work by others, though they take a while to read.
start_robot vision:spin worker:series=130 $(seq -f 'sleeper%g:sleep=100' 1000) mapper:spin
"$PROGRAM" "$robot" --for 3s > out
expect_row Threads '\(unmeasured\) +- +(1[0-4]|[5-9])% +wakes'
