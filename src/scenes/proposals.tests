// How the proposed periods keep to the tolerances, and when a critical line stops the proposal.
import server/scenarios { write_file }
import ../main { with_robot }
import ./fake_proc { FakeThread, close_timer, put, put_timer, put_unread_timer }
import ./generated { FakePeriod, FakeTimers, ToleranceWord, put_timers }
import ./reading { estimates, last_number, no_proposal, proposed, rows, warning }
import ./running { report_of }

test "periods are proposed, with the wakeups that they save" with scenarios {
  with_robot(() => {
    put_timer(3, 20, 5)
    put_timer(4, 50, 7)
    write_file("rules", "* * 20%\nrobot 20ms critical\n")
    output = report_of("robot -t rules", () => {})
    expect rows(output, "Proposed periods")
      == ["robot[100] fd:3 20ms critical unchanged", "robot[100] fd:4 50ms 40-60ms 60ms"]
    expect rows(output, "Estimated") == [
      "as they run now 70.00",
      "same periods, started together 60.00 36,000 14%",
      "proposed periods, started together 50.00 72,000 29%",
    ]
  })
}

test "each timer gets its tolerance, and a line that matches none is pointed out" with scenarios {
  with_robot(() => {
    put_timer(3, 20, 5)
    put_timer(4, 50, 7)
    put_timer(5, 100, 9)
    write_file("rules", "robot 20ms critical\nrobot fd:4 10%\nrobto 100ms critical\n")
    output = report_of("robot -t rules", () => {}, exit_code: 2)
    expect rows(output, "Proposed periods") == [
      "robot[100] fd:3 20ms critical unchanged",
      "robot[100] fd:4 50ms 45-55ms unchanged",
      "robot[100] fd:5 100ms not stated unchanged",
    ]
    expect output.contains("{warning}3\n")
  })
}

test "a line that gives a thread's id for the process is pointed out" with scenarios {
  with_robot(() => {
    put(FakeThread { id: 101, name: "mic" })
    put_timer(3, 20, 5)
    write_file("rules", "101 * critical\n")
    expect report_of("101 -t rules", () => {}, exit_code: 2).contains("{warning}1\n")
  })
}

test "a critical timer stays as it is when its descriptor is closed, and a copy goes on"
    with scenarios {
  with_robot(() => {
    put_timer(3, 100, 5)
    put_timer(4, 100, 5)
    write_file("rules", "robot * 10%\nrobot fd:3 critical\n")
    output = report_of("robot -t rules", () => close_timer(3))
    expect rows(output, "Proposed periods") == ["robot[100] fd:4 100ms 90-110ms unchanged"]
  })
}

test "a descriptor that's left out only holds a timer to its own tolerance" with scenarios {
  with_robot(() => {
    put_timer(3, 100, 5)
    put_timer(4, 100, 5)
    write_file("rules", "robot * 10%\nrobot fd:3 5%\n")
    output = report_of("robot -t rules", () => close_timer(3))
    expect rows(output, "Proposed periods") == ["robot[100] fd:4 100ms 90-110ms 105ms"]
  })
}

// Samples for 3.7 seconds, while motor[100] and its child helper[200] share timers of 20 and 37 ms.
fn report_of_motor(targets: Str, second_line: Str, exit_code: Int) -> Text {
  for (id, name) in [(100, "motor"), (200, "helper")] {
    put(FakeThread { process: id, id, name })
    put_timer(3, 20, 5, thread: id)
    put_timer(4, 37, 5, thread: id)
  }

  write_file("rules", "* * 10%\n{second_line}\n")
  report_of("{targets} -t rules --for 3.7s", () => {}, exit_code)
}

test "a slip in a critical line stops the proposal" with scenarios {
  with_robot(() => {
    output = report_of_motor("motor", "motr 37ms critical", exit_code: 2)
    expect proposed(output) == ["=", "="]
    expect output.contains("unchanged\n{no_proposal}2\n")
    expect estimates(output) == ["75.68", "75.68", "75.68"]
  })
}

test "a slip in any other line only gets a warning" with scenarios {
  with_robot(() => {
    output = report_of_motor("motor", "motr 37ms 5%", exit_code: 0)
    expect proposed(output) == ["=", "40ms"]
    expect output.contains("{warning}2\n")
    expect not output.contains(no_proposal)
  })
}

test "a forked child gets no proposal without the parent that a critical line names"
    with scenarios {
  with_robot(() => {
    alone = report_of_motor("helper", "motor 37ms critical", exit_code: 2)
    expect proposed(alone) == ["=", "="] and alone.contains("{no_proposal}2\n")

    both = report_of_motor("motor helper", "motor 37ms critical", exit_code: 0)
    expect proposed(both) == ["22ms", "=", "22ms", "="]
  })
}

table ProcessWord | word: Str | names_robot: Bool {
  star            | "*"       | true
  by_id           | "100"     | true
  by_name         | "robot"   | true
  other_id        | "10"      | false
  other_name      | "robots"  | false
}

type Fd = Int where 0 <= it <= 4
type TimerWord = star | fd(Fd) | period(FakePeriod)
data FakeLine { process: ProcessWord, timer: TimerWord, tolerance: ToleranceWord }

fn FakeLine.text(self) -> Text {
  timer: Text = match @timer {
    :star => "*"
    :fd(fd) => "fd:{fd}"
    :period(period) => "{period.ms}ms"
  }

  "{@process.word} {timer} {@tolerance.text()}\n"
}

fn FakeLine.names(self, fd: Fd, period: FakePeriod) -> Bool {
  @process.names_robot and (@timer is :star or @timer == :fd(fd) or @timer == :period(period))
}

test "every printed period keeps to the lines of the file" (
  timers: FakeTimers,
  lines: List<FakeLine>,
  has_wide_line: Bool,
) with scenarios {
  wide = FakeLine { process: :star, timer: :star, tolerance: :percent(120) }
  stated = if has_wide_line { lines + [wide] } else { lines }
  fds = List.filled_by(timers.size, fd => fd)
  critical = lines.filter(line => line.tolerance is :critical)
  exit_code = if critical.all(line => fds.any(fd => line.names(fd, timers[fd].0))) { 0 } else { 2 }
  with_robot(() => {
    put_timers(timers)
    write_file("rules", stated.map(line => line.text()).join(""))
    output = report_of("robot -t rules", () => {}, exit_code)
    printed = rows(output, "Proposed periods")
    expect printed.size == timers.size
    for fd, (period, _) in timers {
      expect printed[fd].starts_with("robot[100] fd:{fd} {period.ms}ms ")
      if printed[fd].ends_with(" unchanged") { continue }

      // Any descriptor with this period may be of the same timer.
      change = (last_number(printed[fd]) - period.ms).abs()
      for twin, (twin_period, _) in timers {
        if twin_period != period { continue }
        naming = stated.filter(line => line.names(twin, period))
        expect not naming.is_empty()
          and naming.all(line => line.tolerance.allows(change, period.ms))
      }
    }

    expect rows(output, "Estimated").size == 3
    expect rows(output, "Estimated").all(row => not row.contains("-"))
  })
}

// What becomes of a descriptor during the sample.
type Fate = stays | closes | opens | goes_unread | is_set_again
type Descriptors = List<(FakePeriod, Fate, ToleranceWord?)> where 2 <= it.size <= 5

fn put_descriptors(descriptors: Descriptors, is_first_look: Bool) {
  for fd, (period, fate, _) in descriptors {
    if is_first_look or fate is not :stays { put_timer(fd, period.ms, 1) }
    match fate {
      :stays => {}
      :closes => if not is_first_look { close_timer(fd) }
      :opens => if is_first_look { close_timer(fd) }
      :goes_unread => put_unread_timer(fd, period.ms)
      :is_set_again => if is_first_look { put_timer(fd, 7, 1) }
    }
  }
}

test "a printed period keeps to the line of each descriptor that was seen with the old one" (
  descriptors: Descriptors,
) with scenarios {
  lines = List.filled_by(descriptors.size, fd => descriptors[fd].2.map(tolerance => {
    FakeLine { process: :by_name, timer: :fd(fd), tolerance }
  }))

  with_robot(() => {
    put_descriptors(descriptors, is_first_look: true)
    write_file("rules", lines.filter_map(line => line?.text()).join(""))
    output = report_of("robot -t rules", () => put_descriptors(descriptors, is_first_look: false))
    for fd, (period, _, _) in descriptors {
      for row in rows(output, "Proposed periods") {
        if row.words().get(2) != "{period.ms}ms" or row.ends_with(" unchanged") { continue }
        change = (last_number(row) - period.ms).abs()
        expect lines[fd] is some(line) and line.tolerance.allows(change, period.ms)
      }
    }
  })
}

type FewLines = List<FakeLine> where it.size <= 3

test "the proposal is withheld just if a critical line names no descriptor that's listed" (
  descriptors: Descriptors,
  lines: FewLines,
  has_one_shot: Bool,
) with scenarios {
  // A descriptor that has no interval is named by a star or by its number, but by no period.
  one_shot = descriptors.size
  var unmatched = List<Text>()
  for at, line in lines {
    names_one = (has_one_shot
        and line.process.names_robot
        and line.timer is :fd(fd)
        and fd == one_shot)
      or List.filled_by(descriptors.size, fd => fd).any(fd => line.names(fd, descriptors[fd].0))
    if line.tolerance is :critical and not names_one { unmatched.push("{at + 2}") }
  }

  with_robot(() => {
    put_descriptors(descriptors, is_first_look: true)
    if has_one_shot { put_timer(one_shot, 0, 5) }
    write_file("rules", "* * 20%\n" + lines.map(line => line.text()).join(""))
    output = report_of(
      "robot -t rules",
      () => put_descriptors(descriptors, is_first_look: false),
      exit_code: if unmatched.is_empty() { 0 } else { 2 },
    )

    if unmatched.is_empty() {
      expect not output.contains(no_proposal)
    } else {
      expect output.contains("{no_proposal}{unmatched.join(", ")}\n")
      expect proposed(output).all(period => period == "=")
      expect estimates(output).get(2) == estimates(output).get(1)
    }
  })
}
