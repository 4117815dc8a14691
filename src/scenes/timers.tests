// Which descriptors are listed as periodic or as left out, and which threads they're matched to.
import server/scenarios { write_file }
import ../main { with_robot }
import ./fake_proc { FakeThread, deny, put, put_timer, put_watchdog }
import ./generated { FakePeriod, FakeTimers, FakeWakeups, put_timers }
import ./reading { estimates, last_number, no_proposal, rows, set_again }
import ./running { report_of, report_of_threads, report_with }

test "steady timers are listed apart from the others" with scenarios {
  with_robot(() => {
    write_file("/proc/100/task/100/fdinfo/0", "pos:\t0\n")
    put_timer(3, 20, 5)
    put_timer(4, 0, 5)
    put_timer(5, 20, 5)
    output = report_of("robot", () => put_timer(5, 50, 5))
    expect rows(output, "Periodic timers") == ["robot[100] fd:3 20ms none at this rate"]
    expect rows(output, "Timers that were left out") == [
      "robot[100] fd:4 has no interval, and is set again for each tick",
      "robot[100] fd:5 was started, stopped or set again during the sample",
    ]
  })
}

test "timers are found after the main thread has ended" with scenarios {
  with_robot(() => {
    put(FakeThread { id: 100, name: "robot", state: "Z" })
    put(FakeThread { id: 101, name: "mic" })
    put_timer(3, 20, 5, thread: 101)
    expect rows(report_of("robot", () => {}), "Periodic timers")
      == ["robot[100] fd:3 20ms none at this rate"]
  })
}

test "the report says when it may not read a process's timers" with scenarios {
  with_robot(() => {
    put_timer(3, 20, 5)
    deny("/proc/100/task/100/fdinfo")
    expect rows(report_of("robot", () => {}), "Timers that were left out")
      == ["robot[100] any access is denied, so run this as the process's user or as root"]

    // Nobody can tell whether the timer that this line is about is there.
    write_file("rules", "robot 20ms critical\n")
    expect report_of("robot -t rules", () => {}, exit_code: 2).contains("{no_proposal}1\n")
  })
}

test "a timer whose first tick is hours away adds nothing to the estimate" with scenarios {
  with_robot(() => {
    put_timer(3, 10, 7_200_000)
    put_timer(4, 1000, 5)
    output = report_of("robot", () => {})
    expect estimates(output) == ["1.00", "1.00", "1.00"]
    expect rows(output, "Timers that were left out")
      == ["robot[100] fd:3 is waiting for a first tick that's more than a period away"]
  })
}

test "a timer that begins to tick late in the sample doesn't explain a sleep loop" with scenarios {
  with_robot(() => {
    put_timer(3, 10, 9905)
    output = report_of("robot", () => put(FakeThread { id: 100, name: "robot", sleeps: 1000 }))
    expect rows(output, "Wakeups that") == ["robot[100] robot[100] 100.00 1000"]
  })
}

test "a watchdog that's put off at each tick of another timer is left out" with scenarios {
  with_robot(() => {
    length = each("3s", "10s", "2.37s")
    is_critical = each(false, true)
    write_file("rules", if is_critical { "* * 10%\n* 500ms critical\n" } else { "* * 10%\n" })
    put_timer(3, 100, 70)
    put_watchdog(4, 500, 30)
    output = report_with(
      "robot -t rules --for {length}",
      now_ms => put_watchdog(4, 500, (now_ms + 30) % 100),
    )
    expect rows(output, "Timers that were left out") == ["robot[100] fd:4 {set_again}"]
    expect rows(output, "Proposed periods") == ["robot[100] fd:3 100ms 90-110ms 110ms"]
    expect estimates(output) == ["10.00", "10.00", "9.09"]
    expect output.contains("match no periodic timer: 2\n") == is_critical
  })
}

// Round numbers are the hard case, since they bring a watchdog back to the same phase.
type Tens = Int where 1 <= it <= 30
type Patience = Int where 2 <= it <= 10
type Intervals = Int where 4 <= it <= 60
type SteadyTimers = List<(FakePeriod, u8)> where it.size <= 3

test "any watchdog that's put off twice in its interval is left out, and steady timers aren't" (
  every_tens_of_ms: Tens,
  patience: Patience,
  intervals: Intervals,
  age_ms: u16,
  steady: SteadyTimers,
) with scenarios {
  every_ms = every_tens_of_ms * 10
  interval_ms = every_ms * patience
  length_ms = interval_ms * intervals
  with_robot(() => {
    for fd, (period, phase_ms) in steady { put_timer(fd, period.ms, phase_ms % period.ms + 1) }

    put_watchdog(3, interval_ms, age_ms % every_ms)
    output = report_with("robot --for {length_ms}ms", now_ms => {
      put_watchdog(3, interval_ms, (now_ms + age_ms) % every_ms)
    })

    expect rows(output, "Timers that were left out") == ["robot[100] fd:3 {set_again}"]
    expect rows(output, "Periodic timers").size == steady.size
  })
}

test "timers are matched to threads, and the other wakeups are listed separately" with scenarios {
  with_robot(() => {
    put_timer(3, 20, 5)
    put_timer(4, 500, 7)
    put_timer(5, 60_000, 50_000)
    output = report_of_threads("robot", [
      FakeThread { id: 100, name: "robot", sleeps: 143 },
      FakeThread { id: 101, name: "mic", sleeps: 500 },
      FakeThread { id: 102, name: "radio", sleeps: 20 },
      FakeThread { id: 103, name: "worker", sleeps: 20 },
    ])

    expect rows(output, "Periodic timers") == [
      "robot[100] fd:3 20ms mic[101]",
      "robot[100] fd:4 500ms radio[102] ?",
      "robot[100] fd:5 60000ms none, as it didn't tick",
      "? Another thread of the process wakes at about the same rate, and the timer may be either one's.",
    ]
    expect rows(output, "Wakeups that no timer explains")
      == ["robot[100] robot[100] 14.30 143", "robot[100] worker[103] ? 2.00 20"]
  })
}

test "every wakeup is printed as unexplained, or beside timers that ticked as often" (
  timers: FakeTimers,
  wakeups: [FakeWakeups; 3],
) with scenarios {
  with_robot(() => {
    put_timers(timers)
    threads = List.filled_by(3, at => FakeThread { id: 101 + at, name: "t", sleeps: wakeups[at] })
    output = report_of_threads("robot", threads)

    timer_rows = rows(output, "Periodic timers")
    for at, count in wakeups {
      thread = " t[{101 + at}]"
      listed = rows(output, "Wakeups that").filter(row => row.contains(thread))
      unexplained = listed.sum(row => last_number(row))
      own = List.filled_by(timers.size, fd => fd).filter(fd => timer_rows[fd].contains(thread))

      // The milliseconds of the sample in which one of the thread's timers ticked.
      moments = List
        .filled_by(10_000, ms => ms)
        .count(ms => own.any(fd => (ms - timers[fd].1) % timers[fd].0.ms == 0))

      // The ends of the sample can move the count of each timer, and of each set that shares ticks.
      slack = (1 << own.size) - 1 + own.size
      expect (unexplained - max(count - moments, 0)).abs() <= slack
    }
  })
}
