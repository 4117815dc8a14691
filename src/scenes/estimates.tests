// How the estimates count ticks that meet, nearly meet or drift apart.
import server/scenarios { wait, write_file }
import ../main { with_robot }
import ./fake_proc { FakeThread, put, put_timer, put_timer_in_nanos }
import ./reading { estimates, is_all_matched, not_included, proposed, rows }
import ./running { report_of }

test "the estimate counts ticks at the same moment once" with scenarios {
  with_robot(() => {
    put_timer(3, 20, 5)
    put_timer(4, 40, 25)
    put_timer(5, 100, 12)
    expect rows(report_of("robot", () => {}), "Estimated") == [
      "as they run now 60.00",
      "same periods, started together 50.00 36,000 17%",
      "proposed periods, started together 50.00 36,000 17%",
    ]
  })
}

test "the wakeups that the estimates leave out are added up below them" with scenarios {
  with_robot(() => {
    (has_timer, has_others) = (each(false, true), each(false, true))
    if has_timer { put_timer(3, 20, 5) }
    put(FakeThread { id: 101, name: "mic" })
    put(FakeThread { process: 200, id: 200, name: "radio" })
    output = report_of("robot radio --for 3s", () => {
      put(FakeThread { id: 101, name: "mic", sleeps: 150 })
      if has_others {
        put(FakeThread { id: 100, name: "robot", sleeps: 1 })
        put(FakeThread { process: 200, id: 200, name: "radio", sleeps: 43 })
      }
    })

    // The rates are added before they're rounded, and with no timer there are no estimates.
    expect output.ends_with("0%\n" + not_included("14.67")) == (has_timer and has_others)
    expect output.contains("Not included") == (has_timer and has_others)
  })
}

test "timers that start 45 microseconds apart wake the processor at every second one"
    with scenarios {
  with_robot(() => {
    for fd in 0..20 { put_timer_in_nanos(fd, 100_000_000, 5_000_000 + fd * 45_000) }
    output = report_of("robot", () => put(FakeThread { id: 100, name: "robot", sleeps: 1000 }))
    expect estimates(output) == ["100.00", "10.00", "10.00"]
    expect is_all_matched(output)
  })
}

test "thirty staggered timers share the ticks that meet" with scenarios {
  with_robot(() => {
    for start_ms in 0..15 {
      put_timer(start_ms, 20, start_ms + 1)
      put_timer(15 + start_ms, 21, start_ms + 1)
    }

    expect estimates(report_of("robot", () => {})) == ["928.57", "95.24", "95.24"]
  })
}

test "a tick just before a faster timer's and one just after it aren't one wakeup" with scenarios {
  with_robot(() => {
    put_timer_in_nanos(3, 100_000_000, 5_000_000)
    put_timer_in_nanos(4, 50_000_000, 5_045_000)
    put_timer_in_nanos(5, 100_000_000, 5_090_000)
    expect estimates(report_of("robot", () => {})) == ["30.00", "20.00", "20.00"]
  })
}

// Samples a robot whose one thread reads all the timers, which start just before the sample. The
// first is critical, and the rest have the tolerance.
fn report_of_one_reader(
  periods: [Int],
  sleeps: Int,
  late_ms: Int = 0,
  tolerance: Str = "10%",
) -> Text {
  for fd, period in periods {
    age = 12_000_000 - if fd == 1 { late_ms * 1_000_000 } else { 0 }
    put_timer_in_nanos(fd, period, period - age.floor_mod(period))
  }

  write_file("rules", "robot fd:0 critical\nrobot * {tolerance}\n")
  report_of("robot -t rules", () => put(FakeThread { id: 100, name: "robot", sleeps }))
}

test "a 100 ms timer shares every tick with one at 30 Hz" with scenarios {
  with_robot(() => {
    // How long the machine has been up makes no difference.
    wait(each(0s, 1h, 31h))
    output = report_of_one_reader([33_333_333, 100_000_000], sleeps: 300)
    expect proposed(output) == ["=", "="]
    expect estimates(output) == ["30.00", "30.00", "30.00"]
    expect is_all_matched(output)
  })
}

test "a 100 ms timer that starts late only has to start with the one at 30 Hz" with scenarios {
  with_robot(() => {
    output = report_of_one_reader([33_333_333, 100_000_000], sleeps: 400, late_ms: 7)
    expect proposed(output) == ["=", "="]
    expect estimates(output) == ["40.00", "30.00", "30.00"]
    expect is_all_matched(output)
  })
}

test "a timer moves to a period that shares its ticks with one at 30 Hz" with scenarios {
  with_robot(() => {
    output = report_of_one_reader([33_333_333, 105_000_000], sleeps: 391)
    expect proposed(output) == ["=", "100ms"]
    expect estimates(output) == ["39.05", "39.05", "30.00"]
  })
}

test "a 250 ms timer shares every second tick with one at 30 Hz" with scenarios {
  with_robot(() => {
    output = report_of_one_reader([33_333_333, 250_000_000], sleeps: 320)
    expect proposed(output) == ["=", "="]
    expect estimates(output) == ["32.00", "32.00", "32.00"]
  })
}

test "timers share ticks with one at 60 Hz until they part" with scenarios {
  with_robot(() => {
    output = report_of_one_reader([16_666_667, 50_000_000, 100_000_000, 1_000_000_000], sleeps: 600)
    expect proposed(output) == ["=", "=", "=", "="]
    expect estimates(output) == ["66.11", "66.11", "66.11"]
    expect is_all_matched(output)
  })
}

test "timers at 60 and 30 Hz share ticks until they part" with scenarios {
  with_robot(() => {
    output = report_of_one_reader([16_666_667, 33_333_333], sleeps: 600, tolerance: "critical")
    expect estimates(output) == ["76.11", "76.11", "76.11"]
  })
}

test "timers that part within seconds aren't kept for the ticks that they share" with scenarios {
  with_robot(() => {
    output = report_of_one_reader([33_333_000, 100_000_000], sleeps: 350)
    expect proposed(output) == ["=", "110ms"]
    expect estimates(output) == ["39.96", "39.96", "39.06"]
  })
}

test "staggered timers in whole milliseconds share just the ticks that meet" with scenarios {
  with_robot(() => {
    periods = [20_000_000, 20_000_000, 30_000_000]
    output = report_of_one_reader(periods, sleeps: 1000, late_ms: 10, tolerance: "critical")
    expect estimates(output) == ["100.00", "66.67", "66.67"]
  })
}
