import ./threads { Task }
import ./ticks { Schedule }
import ./tolerance_file

// The limit that a file sets for descriptor 5 of the process thermal-camera-[42].
fn limit_in(file: Str, period: Period = 20_000_000) -> Limit {
  process = Task { id: 42, name: "thermal-camera-" }
  limit(tolerance_file.parse(file), Timer {
    process,
    source: :descriptor(5),
    schedule: Schedule { period },
  })
}

test "a line applies to the timers that it names, and to no others" {
  process = each("*", "42", "thermal-camera-", "thermal-camera-driver")
  expect limit_in("{process} {each("*", "fd:5", "20ms", "0.02s")} 10%") == :between(18, 22)
  expect limit_in("{each("43 *", "thermal *", "* fd:6", "* 21ms")} 10%") == :unstated
}

test "the strictest line wins, wherever it is" {
  expect limit_in("* * 50%\n* fd:5 1ms\n* 20ms 3ms") == :between(19, 21)
  expect limit_in("* * 50%\n* fd:5 critical") == :critical
  expect limit_in("* fd:5 critical\n* * 50%") == :critical
}

test "the ends are rounded inward to whole milliseconds" {
  expect limit_in("* * 1.999999ms") == :between(19, 21)
  expect limit_in("* * 1ms", 16_666_667) == :between(16, 17)
  expect limit_in("* * 0.3ms", 16_666_667) == :no_whole_period
  expect limit_in("* * 50%", 500_000) == :no_whole_period
}

test "a huge tolerance allows neither 0 ms nor more than Linux can keep" {
  expect limit_in("* * 1s") == :between(1, 1020)
  expect limit_in("* * 9000000000000%", Int.max_value()) == :between(1, max_ms)
}

test "a long name is cut between characters, and nothing shorter or different matches it" {
  // Byte 15 of the whole name is the first half of an é.
  process = Task { id: 42, name: "capteur-de-fum" }
  timer = Timer { process, source: :descriptor(5), schedule: Schedule { period: 20_000_000 } }
  expect limit(tolerance_file.parse("capteur-de-fumée * critical"), timer) == :critical

  other = each("capteur-de-fu", "capteur-de-fumer", "Capteur-de-fum")
  expect limit(tolerance_file.parse("{other} * critical"), timer) == :unstated
}

// The same for the 20 ms loop of its thread frame-converter[43], with descriptor 7 left out.
fn loop_limit_in(file: Str) -> Limit {
  limit(tolerance_file.parse(file), Timer {
    process: Task { id: 42, name: "thermal-camera-" },
    source: :loop_in(Task { id: 43, name: "frame-converter" }, [7]),
    schedule: Schedule { period: 20_000_000 },
  })
}

test "a loop is named by its thread and period, a star, its period or a left-out descriptor" {
  timer = each(
    "loop:43@20ms",
    "loop:frame-converter@0.02s",
    "loop:frame-converter-2@20ms",
    "*",
    "20ms",
    "fd:7",
  )
  expect loop_limit_in("42 {timer} 10%") == :between(18, 22)
  expect loop_limit_in("43 {timer} 10%") == :unstated
}

test "a loop's line names no other loop, and no descriptor" {
  other = each("loop:42@20ms", "loop:frame@20ms", "loop:*@20ms", "loop:43@40ms", "fd:5", "fd:43")
  expect loop_limit_in("* {other} 10%") == :unstated
  expect limit_in("* loop:{each("42", "5", "thermal-camera-")}@20ms 10%") == :unstated
}
