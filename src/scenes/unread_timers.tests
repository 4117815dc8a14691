// Timers that are read late, too seldom or no longer.
import server/scenarios { write_file }
import ../main { with_robot }
import ./fake_proc {
  FakeThread, close_timer, deny, put, put_timer, put_timer_last_read, put_unread_timer,
}
import ./reading { estimates, expired, last_number, proposed, rows, warning }
import ./running { report_from, report_of, report_with }

// The last time that a thread read a timer, if it does so this long after each multiple of a time.
fn last_read(now_ms: Int, every_ms: Int, late_ms: Int = 0) -> Int {
  now_ms - (now_ms - late_ms).floor_mod(every_ms)
}

test "a fast timer stays listed if a look only ever finds it as it ticks" with scenarios {
  with_robot(() => {
    put_timer(3, 1, 1)
    unread_at = each(1, 2, 3, 4)
    var reads = 0
    output = report_with("robot", _ => {
      reads += 1
      put_timer(3, 1, if reads <= 4 { 0 } else { 1 })
      if reads == unread_at { put_unread_timer(3, 1) }
    })

    expect rows(output, "Periodic timers") == ["robot[100] fd:3 1ms none at this rate"]
  })
}

test "a timer is periodic if its thread works before it reads each tick" with scenarios {
  with_robot(() => {
    write_file("rules", "ctl 100ms critical\nctl 200ms 10%\n")
    output = report_from(each(0..20) * 10, "ctl -t rules", now_ms => {
      put(FakeThread { id: 100, name: "ctl", sleeps: now_ms / 100 })
      put_timer_last_read(3, 100, last_read(now_ms, 100, late_ms: 30), now_ms)
      put_timer_last_read(4, 200, now_ms, now_ms)
    })

    expect rows(output, "Proposed periods")
      == ["ctl[100] fd:3 100ms critical unchanged", "ctl[100] fd:4 200ms 180-220ms unchanged"]
    expect estimates(output) == ["10.00", "10.00", "10.00"] and not output.contains(warning)
  })
}

test "a timer that's read less often than it ticks is left out" with scenarios {
  with_robot(() => {
    write_file("rules", "* * 10%\n")
    output = report_from(each(0..20) * 5, "robot -t rules", now_ms => {
      put(FakeThread { id: 100, name: "robot", sleeps: now_ms / 50 })
      put_timer_last_read(3, 20, last_read(now_ms, 50), now_ms)
    })

    expect rows(output, "Timers that were left out") == ["robot[100] fd:3 {expired}"]
    expect proposed(output).is_empty() and estimates(output).is_empty()
    [row] = rows(output, "Wakeups that") else panic("there should be one row in {output}")
    expect rows(output, "Threads") == [row.cut_last(' ').0 + " 0% wakes"]
    expect last_number(row) is 200 | 201
  })
}

test "a fast timer that misses every second tick is left out, though it's soon read"
    with scenarios {
  with_robot(() => {
    output = report_from(26, "robot --for 3s", now_ms => {
      put_timer_last_read(0, 10, last_read(now_ms, 29), now_ms)
      put_timer_last_read(1, 11, last_read(now_ms, 22), now_ms)
    })

    expect rows(output, "Timers that were left out")
      == ["robot[100] fd:0 {expired}", "robot[100] fd:1 {expired}"]
  })
}

test "a timer whose reader stops is left out, and its tolerance still holds" with scenarios {
  with_robot(() => {
    (period_ms, line, new_period, third) = each(
      (1, "", "22ms", "45.45"),
      (20, "robot fd:4 5%", "21ms", "47.62"),
      (20, "robot fd:4 critical", "=", "50.00"),
    )

    write_file("rules", "* * 10%\n{line}")
    output = report_from(0, "robot -t rules", now_ms => {
      put_timer_last_read(3, 20, now_ms, now_ms)
      put_timer_last_read(4, period_ms, min(now_ms, 1200), now_ms)
    })

    expect rows(output, "Timers that were left out") == ["robot[100] fd:4 {expired}"]
    expect proposed(output) == [new_period] and estimates(output) == ["50.00", "50.00", third]
  })
}

test "a process that's stopped during the sample gets no proposal and no estimate" with scenarios {
  with_robot(() => {
    write_file("rules", "* * 10%\n")
    output = report_from(0, "robot -t rules", now_ms => {
      put(FakeThread { id: 100, name: "robot", state: if now_ms < 300 { "S" } else { "T" } })
      for fd, period_ms in [20, 1] { put_timer_last_read(fd, period_ms, min(now_ms, 300), now_ms) }
    })

    expect rows(output, "Timers that were left out")
      == ["robot[100] fd:0 {expired}", "robot[100] fd:1 {expired}"]
    expect proposed(output).is_empty() and estimates(output).is_empty()
  })
}

test "a process that's resumed before the sample ends keeps its timers as periodic" with scenarios {
  with_robot(() => {
    write_file("rules", "* * 10%\n")
    output = report_from(0, "audio -t rules", now_ms => {
      is_stopped = 3000 <= now_ms < 6000
      state = if is_stopped { "T" } else { "S" }
      running_ms = min(now_ms, 3000) + max(now_ms - 6000, 0)
      put(FakeThread { id: 100, name: "audio", state })
      put(FakeThread { id: 101, name: "mic", state, sleeps: running_ms / 20 })
      put_timer_last_read(3, 20, if is_stopped { 3000 } else { now_ms }, now_ms)
    })

    expect rows(output, "Periodic timers") == ["audio[100] fd:3 20ms none at this rate"]
    expect rows(output, "Wakeups that") == ["audio[100] mic[101] 35.00 350"]
    expect proposed(output) == ["22ms"] and estimates(output) == ["50.00", "50.00", "45.45"]
  })
}

test "unread timers are watched all at once, and only if there are some" with scenarios {
  with_robot(() => {
    put_timer(0, 20, 5)
    count = each(0, 5)
    for id in 2..2 + count {
      put(FakeThread { process: id * 100, id: id * 100, name: "robot" })
      for fd in 0..2 { put_unread_timer(fd, id * 1000, thread: id * 100) }
    }

    began = Clock.monotonic()
    output = report_of("robot", () => {})
    expect Clock.monotonic() - began <= if count == 0 { 10s } else { 12s }
    expect output.count(expired) == count * 2
  })
}

test "a process that ends while it's watched still gets its report" with scenarios {
  with_robot(() => {
    is_denied = each(false, true)
    output = report_from(0, "robot", now_ms => {
      put_timer_last_read(3, 100, last_read(now_ms, 100, late_ms: 30), now_ms)
      if now_ms < 10_500 { return }
      if is_denied { deny("/proc/100/task/100/fdinfo/3") } else { close_timer(3) }
    })

    expect estimates(output) == ["10.00", "10.00", "10.00"]
  })
}

// How a thread reads its timer.
type Habit = works_first(percent: WorkShare) | reads_seldom(percent: ReadGap) | stops(at_ms: StopMs)

type WorkShare = Int where 0 <= it <= 85
type ReadGap = Int where 200 <= it <= 2000
type StopMs = Int where 0 <= it <= 2000
type ReadPeriodMs = Int where 10 <= it <= 500
type ReadTimers = List<(ReadPeriodMs, Habit)> where 1 <= it.size <= 3

fn Habit.last_read(self, period_ms: Int, start_ms: Int, now_ms: Int) -> Int {
  match self {
    :works_first(percent) => last_read(now_ms, period_ms, late_ms: period_ms * percent / 100)
    :reads_seldom(percent) => last_read(now_ms, period_ms * percent / 100)
    :stops(at_ms) => min(now_ms, start_ms + at_ms)
  }
}

test "a timer is counted just if it's read at every tick, however its thread reads" (
  read_timers: ReadTimers,
  start_ms: u16,
) with scenarios {
  with_robot(() => {
    var found_unread = Set<Int>(), last_ms = -3
    output = report_from(start_ms, "robot --for 3s", now_ms => {
      // A look reads every timer at first, and then only some, at every second millisecond.
      begins_look = now_ms - replace(edit last_ms, now_ms) > 2 and now_ms - start_ms <= 3000
      for fd, (period_ms, habit) in read_timers {
        read_ms = habit.last_read(period_ms, start_ms, now_ms)
        put_timer_last_read(fd, period_ms, read_ms, now_ms)
        if begins_look and now_ms / period_ms > read_ms.floor_div(period_ms) {
          found_unread.add(fd)
        }
      }
    })

    for fd, (period_ms, habit) in read_timers {
      is_counted =
        rows(output, "Periodic timers").any(row => row.contains(" fd:{fd} {period_ms}ms "))
      is_left_out = rows(output, "Timers that were left out").has("robot[100] fd:{fd} {expired}")
      expect is_counted != is_left_out
      match habit {
        :works_first(_) => expect is_counted
        :stops(_) => expect is_left_out

        // Every look may happen to come just after a read, as README.md says.
        :reads_seldom(_) => expect is_left_out or not found_unread.has(fd)
      }
    }
  })
}
