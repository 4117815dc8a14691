// Loops that the tolerances declare.
import server/scenarios { run_command, start_command, wait, write_file }
import ../main { with_robot }
import ../ticks { Period }
import ./fake_proc { FakeThread, deny, put, put_timer, threads_of }
import ./generated { FakePeriod, FakeWakeups, ToleranceWord }
import ./reading {
  about_loops, all_clear, estimates, last_number, no_proposal, not_included, proposed, rows,
  timer_names, warning,
}
import ./running { report_of, report_of_threads }

fn report_for_lines(threads: [FakeThread], lines: [Text], exit_code: Int = 0) -> Text {
  write_file("rules", lines.join("\n"))
  report_of_threads("100 -t rules", threads, exit_code)
}

// The thread mic wakes for a 20 ms descriptor, and dsp polls with a 50 ms timeout.
const audio = threads_of("audio", [("mic", 500), ("dsp", 199)])

test "a loop gets a proposal once it's declared, and the strictest line wins" with scenarios {
  with_robot(() => {
    put_timer(3, 20, 5)
    undeclared = report_for_lines(audio, ["audio 20ms critical"])
    expect estimates(undeclared) == ["50.00", "50.00", "50.00"]
    expect undeclared.ends_with("0%\n" + not_included("19.90"))

    output = report_for_lines(audio, ["audio 20ms critical", "audio loop:dsp@50ms 20%"])
    expect rows(output, "Periodic timers")
      == ["audio[100] fd:3 20ms mic[101]", "audio[100] loop:dsp[102] 50ms dsp[102]"]
    expect rows(output, "Proposed periods")[1] == "audio[100] loop:dsp[102] 50ms 40-60ms 60ms"
    expect estimates(output) == ["69.90", "60.00", "50.00"]
    expect output.ends_with("%\n" + about_loops)
    expect rows(output, "Threads") == rows(undeclared, "Threads")
    expect output.contains(all_clear)

    strict = report_for_lines(audio, ["audio 20ms critical", "audio loop:dsp@50ms 20%", "* * 5%"])
    expect rows(strict, "Proposed periods") == [
      "audio[100] fd:3 20ms critical unchanged",
      "audio[100] loop:dsp[102] 50ms 48-52ms unchanged",
    ]
  })
}

test "a line that names a left-out descriptor names every loop of its process" with scenarios {
  with_robot(() => {
    put_timer(3, 0, 5)
    radio = threads_of("radio", [("link", 400), ("beacon", 143), ("gauge", 40)])
    lines: List<Text> =
      ["link@25ms", "beacon@70ms", "gauge@250ms"].map(each => "radio loop:{each} 10%")
    output = report_for_lines(radio, lines)
    expect rows(output, "Timers that were left out")
      == ["radio[100] fd:3 has no interval, and is set again for each tick"]
    expect proposed(output) == ["=", "75ms", "="]
    expect estimates(output) == ["58.29", "51.43", "40.00"]

    held = report_for_lines(radio, lines + ["radio fd:3 critical"])
    expect rows(held, "Proposed periods") == [
      "radio[100] loop:link[101] 25ms critical unchanged",
      "radio[100] loop:beacon[102] 70ms critical unchanged",
      "radio[100] loop:gauge[103] 250ms critical unchanged",
    ]
    expect estimates(held)[2] == "51.43" and not held.contains(warning)
  })
}

test "a steady descriptor's line names no loop, and nor does another process's" with scenarios {
  with_robot(() => {
    put(FakeThread { process: 200, id: 200, name: "other" })
    put_timer(3, 0, 5, thread: 200)
    put_timer(3, 20, 5)
    write_file("rules", "* fd:3 critical\nrobot loop:robot@50ms 20%\n")
    output = report_of("other robot -t rules", () => put(FakeThread {
      id: 100,
      name: "robot",
      sleeps: 700,
    }))

    expect proposed(output) == ["=", "60ms"]
  })
}

test "a loop and a descriptor with one period move as one" with scenarios {
  with_robot(() => {
    (tolerance, period, third) = each(("critical", "=", "20.00"), ("10%", "55ms", "18.18"))
    put_timer(3, 50, 5)
    output = report_for_lines(threads_of("two", [("a", 200), ("b", 200)]), [
      "* * 10%",
      "two loop:a@50ms {tolerance}",
    ])
    expect rows(output, "Periodic timers")
      == ["two[100] fd:3 50ms b[102]", "two[100] loop:a[101] 50ms a[101]"]
    expect output.contains(all_clear)
    expect proposed(output) == [period, period]
    expect estimates(output) == ["40.00", "20.00", third]
  })
}

test "loops that the sample doesn't bear out are left out" with scenarios {
  with_robot(() => {
    put(FakeThread { id: 104, name: "vision", state: "R" })
    put_timer(3, 20, 5)
    output = report_for_lines(threads_of("audio", [("mic", 500), ("dsp", 100), ("log", 2)]), [
      "audio 20ms critical",
      "audio loop:dsp@50ms 20%",
      "audio loop:vision@40ms critical",
      "audio loop:log@4s 10%",
    ])

    expect rows(output, "Timers that were left out") == [
      "audio[100] loop:dsp[102] its thread wakes too seldom",
      "audio[100] loop:log[103] needs a longer sample",
      "audio[100] loop:vision[104] its thread wakes too seldom",
    ]
    expect output.contains("{warning}2, 3, 4\n")
    expect rows(output, "Threads")[0] == "audio[100] vision[104] 0.00 0% NEVER SLEEPS"
    expect rows(output, "Wakeups that")
      == ["audio[100] dsp[102] 10.00 100", "audio[100] log[103] 0.20 2"]
    expect proposed(output) == ["="] and estimates(output) == ["50.00", "50.00", "50.00"]
    expect output.ends_with("0%\n" + not_included("10.20"))
  })
}

test "a loop that's left out still holds the timers with its period to its tolerance"
    with scenarios {
  with_robot(() => {
    (tolerance, period) = each(("critical", "="), ("5%", "21ms"))
    put_timer(3, 20, 5)
    output = report_for_lines(audio, ["* * 10%", "audio loop:dsp@20ms {tolerance}"])
    expect proposed(output) == [period]
  })
}

test "a thread may have several loops, and one that's declared twice is one" with scenarios {
  with_robot(() => {
    output = report_for_lines(threads_of("nav", [("exec", 500)]), [
      "nav loop:exec@100ms 10%",
      "nav loop:exec@20ms 10%",
      "nav loop:101@20ms 10%",
    ])
    expect rows(output, "Proposed periods") == [
      "nav[100] loop:exec[101] 20ms 18-22ms 22ms",
      "nav[100] loop:exec[101] 100ms 90-110ms 110ms",
    ]
    expect estimates(output) == ["50.00", "50.00", "45.45"]
  })
}

test "a loop explains a wakeup for each whole period, and one more" with scenarios {
  with_robot(() => {
    output = report_for_lines(threads_of("nav", [("imu", 1000)]), ["nav loop:imu@100ms 10%"])
    expect rows(output, "Wakeups that") == ["nav[100] imu[101] 89.90 899"]
    expect proposed(output) == ["110ms"] and estimates(output) == ["10.00", "10.00", "9.09"]
    expect output.ends_with(about_loops + not_included("89.90"))
  })
}

test "descriptors are matched, and marked, by the wakeups that loops leave" with scenarios {
  with_robot(() => {
    put_timer(3, 20, 5)
    output = report_for_lines(threads_of("nav", [("a", 700), ("b", 500)]), ["nav loop:a@50ms 10%"])
    expect rows(output, "Periodic timers")[..2]
      == ["nav[100] fd:3 20ms b[102] ?", "nav[100] loop:a[101] 50ms a[101]"]
    expect rows(output, "Wakeups that") == ["nav[100] a[101] ? 49.90 499"]
  })
}

test "loops count now at their measured rate, between starting together and their stated rates"
    with scenarios {
  with_robot(() => {
    (sleeps, now) = each((450, "50.00"), (550, "55.00"), (602, "60.00"), (900, "60.00"))
    output = report_for_lines(threads_of("nav", [("exec", sleeps)]), [
      "nav loop:exec@20ms 0ms",
      "nav loop:exec@100ms 0ms",
    ])
    expect estimates(output) == [now, "50.00", "50.00"]
  })
}

test "a loop that's slower than an hour gives no estimates, and no lines below them"
    with scenarios {
  with_robot(() => {
    write_file("rules", "robot loop:robot@3601s 0ms\n")
    command = start_command("robot -t rules --for 6h")
    wait(1s)
    put(FakeThread { id: 100, name: "robot", sleeps: 50 })
    wait(7h)
    expect command.exit_code() == 0 and command.stdout().ends_with(" unchanged\n")
  })
}

test "a line whose thread wasn't measured names no timer" with scenarios {
  with_robot(() => {
    put_timer(3, 20, 5)
    stopped = report_for_lines(audio, ["* * 10%", "audio loop:dps@50ms critical"], exit_code: 2)
    expect proposed(stopped) == ["="] and stopped.contains("{no_proposal}2\n")

    warned = report_for_lines(audio, ["* * 10%", "audio loop:dps@50ms 5%"])
    expect proposed(warned) == ["22ms"] and warned.contains("{warning}2\n")
    expect not warned.contains(no_proposal)

    write_file("rules", "audio loop:late@50ms critical\n")
    late = report_of(
      "100 -t rules",
      () => put(FakeThread { id: 103, name: "late", sleeps: 200 }),
      exit_code: 2,
    )
    expect not late.contains("loop:")
  })
}

test "loops follow their process's descriptors, even if those may not be read" with scenarios {
  with_robot(() => {
    for process in [100, 200, 300] {
      for id in process..process + 4 { put(FakeThread { process, id, name: "t" }) }
      put_timer(3, 20, 5, thread: process)
      put_timer(4, 0, 5, thread: process)
    }

    deny("/proc/200/task/200/fdinfo")
    write_file("rules", "* loop:t@50ms 10%\n")
    output = report_of("300 200 100 -t rules", () => {
      for id in [103, 101, 100, 203, 201, 200, 303, 301, 300] {
        put(FakeThread { process: id - id % 100, id, name: "t", sleeps: 200 })
      }
    })

    periodic = "fd:3 loop:t[300] loop:t[301] loop:t[303] loop:t[200] loop:t[201] loop:t[203] "
      + "fd:3 loop:t[100] loop:t[101] loop:t[103]"
    expect timer_names(output, "Periodic timers") == periodic
    expect timer_names(output, "Proposed periods") == periodic
    expect timer_names(output, "Timers that were left out")
      == "fd:4 loop:t[302] fd:4 loop:t[102] any loop:t[202]"
  })
}

test "where descriptors may not be read, a line names a loop by anything but fd:" with scenarios {
  with_robot(() => {
    deny("/proc/100/task/100/fdinfo")
    (timer, is_named) = each(("loop:dsp@50ms", true), ("*", true), ("50ms", true), ("fd:3", false))
    lines: List<Text> = ["audio loop:dsp@50ms 10%", "audio {timer} critical"]
    put_timer(3, 20, 5)
    output = report_for_lines(audio, lines, exit_code: if is_named { 0 } else { 2 })
    tolerance = if is_named { "critical" } else { "45-55ms" }
    expect rows(output, "Proposed") == ["audio[100] loop:dsp[102] 50ms {tolerance} unchanged"]
    expect output.contains("{warning}2\n") == not is_named
    expect output.contains("{no_proposal}2\n") == not is_named
  })
}

test "a loop that's written wrongly ends the run before any sample" with scenarios {
  with_robot(() => {
    timer = each("loop:dsp", "loop:@50ms", "loop:dsp@50", "loop:dsp@500us")
    write_file("rules", "* * 10%\nrobot {timer} 20%\n")
    began = Clock.monotonic()
    refused = run_command("robot -t rules")
    expect refused.exit_code == 2 and refused.stdout == "" and Clock.monotonic() - began < 1s
    expect refused.stderr.starts_with("wakes: line 2 of the tolerances: the timer has to be ")
  })
}

type FakeThreadAt = Int where 0 <= it <= 2
data FakeLoop { thread: FakeThreadAt, is_by_id: Bool, period: FakePeriod, tolerance: ToleranceWord }
type FakeLoops = List<FakeLoop> where it.size <= 4

fn FakeLoop.text(self) -> Text {
  thread = if @is_by_id { "{101 + @thread}" } else { "t{@thread}" }
  "robot loop:{thread}@{@period.ms}ms {@tolerance.text()}\n"
}

// The periods that are declared in a thread, from the shortest.
fn periods_in(loops: FakeLoops, thread: Int) -> List<Int> {
  Set.of(loops.filter(each => each.thread == thread).map(each => each.period.ms)).keys().sorted()
}

fn is_borne_out(periods_ms: [Int], wakeups: Int) -> Bool {
  due = List.filled_by(10_000, ms => ms + 1).count(ms => periods_ms.any(each => ms % each == 0))
  due >= 5 and wakeups >= due * 9 / 10
}

// The threads t0 to t2 of robot[100] sleep this often.
fn three_threads(wakeups: [FakeWakeups; 3]) -> List<FakeThread> {
  threads_of("robot", List.filled_by(3, at => ("t{at}", Int(wakeups[at]))))
}

test "loops explain wakeups and add to the estimates just if their thread bears them out" (
  loops: FakeLoops,
  wakeups: [FakeWakeups; 3],
) with scenarios {
  var accepted = List<Text>(), left_out = List<Text>(), all_ms = List<Int>()
  var unexplained = List<Int>(), hourly = 0
  for at, count in wakeups {
    var periods = periods_in(loops, at)
    if is_borne_out(periods, count) {
      accepted.extend(
        periods.map(ms => "robot[100] loop:t{at}[{101 + at}] {ms}ms t{at}[{101 + at}]")
      )
    } else {
      left_out.extend(periods.map(_ => "loop:t{at}[{101 + at}]"))
      periods.clear()
    }

    explained = min(count, periods.sum(ms => 10_000 / ms + 1))
    unexplained.push(count - explained)
    hourly += min(explained * 360, periods.sum(ms => 3_600_000 / ms))
    all_ms.extend(periods)
  }

  together = ticks.count_aligned_moments(all_ms.map(ms => Period(ms)), 3_600_000)
  with_robot(() => {
    output = report_for_lines(three_threads(wakeups), loops.map(each => each.text()))
    expect rows(output, "Periodic timers") == accepted
    expect rows(output, "Proposed periods").size == accepted.size
    expect timer_names(output, "Timers that were left out") == left_out.join(" ")
    for at, count in unexplained {
      listed = rows(output, "Wakeups that").filter(row => row.contains(" t{at}["))
      expect listed.sum(row => last_number(row)) == count
    }

    if accepted.is_empty() {
      expect estimates(output).is_empty() and not output.contains("Loops count")
      expect not output.contains("Not included")
      return
    }

    expect estimates(output)[..2]
      == [max(hourly, together), together].map(count => (F64(count) / 3600.0).to_fixed(2))
    rate = (F64(unexplained.sum()) / 10.0).to_fixed(2)
    expect output.ends_with(about_loops + if rate == "0.00" { "" } else { not_included(rate) })
  })
}

test "a printed period keeps to every line that names a loop with the old one" (
  loops: FakeLoops,
  wakeups: [FakeWakeups; 3],
  steady: FakePeriod,
  of_steady: ToleranceWord,
  of_one_shot: ToleranceWord?,
  of_period: (FakePeriod, u8)?,
) with scenarios {
  var lines = loops.map(each => each.text()) + ["robot fd:3 {of_steady.text()}"]
  if of_one_shot is some(tolerance) { lines.push("robot fd:4 {tolerance.text()}") }
  if of_period is some((period, ms)) { lines.push("robot {period.ms}ms {ms}ms") }
  with_robot(() => {
    put_timer(3, steady.ms, 1)
    put_timer(4, 0, 1)
    printed = rows(report_for_lines(three_threads(wakeups), lines), "Proposed periods")
    for period in FakePeriod.all {
      answers = Set.of(printed.filter(row => row.words().get(2) == "{period.ms}ms").map(row => {
        if row.ends_with(" unchanged") { period.ms } else { last_number(row) }
      }))

      expect answers.size <= 1
      new_ms = answers.keys().first_where(ms => ms != period.ms) else continue
      var stated = loops.filter(each => each.period == period).map(each => each.tolerance)
      if not stated.is_empty() and of_one_shot is some(tolerance) { stated.push(tolerance) }
      if steady == period { stated.push(of_steady) }
      if of_period is some((named, ms)) and named == period { stated.push(:ms(ms)) }
      expect stated.all(tolerance => tolerance.allows((new_ms - period.ms).abs(), period.ms))
    }
  })
}
