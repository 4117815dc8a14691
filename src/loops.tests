import ./threads { Task }
import ./tolerance_file

const ms = 1_000_000

fn exec(wakeups: Int) -> Thread {
  Thread {
    process: Task { id: 1, name: "nav" },
    task: Task { id: 2, name: "exec" },
    window: 10s,
    wakeups,
    cpu: 0s,
    activity: :wakes,
  }
}

test "a thread has one loop for each period that a line declares in it" {
  rules = tolerance_file.parse("""
    nav loop:exec@100ms 10%
    * loop:2@20ms 10%
    1 loop:exec@0.02s critical
    nav loop:imu@30ms 10%
    audio loop:exec@40ms 10%
    nav 50ms 10%
    """)
  expect declared(exec(0), rules) == [20 * ms, 100 * ms]
}

test "loops have to be due five times in the sample, between them" {
  expect refusal(exec(5), [2000 * ms]) is none
  expect refusal(exec(each(0, 4, 1000)), [2001 * ms]) == :short_sample
  expect refusal(exec(5), [3000 * ms, 4000 * ms]) is none
  expect refusal(exec(6), [2500 * ms, 5000 * ms]) == :short_sample
}

test "a thread has to wake for nine tenths of its loops' wakeups, rounded down" {
  // These are due 5, 142, 500 and 600 times.
  (least, periods): (Int, List<Period>) =
    each((4, [2000 * ms]), (127, [70 * ms]), (450, [20 * ms, 100 * ms]), (540, [20 * ms, 50 * ms]))

  expect refusal(exec(least), periods) is none
  expect refusal(exec(least - 1), periods) == :too_seldom
}
