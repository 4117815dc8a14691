// The ways to get a report, while a scene changes the fake /proc under the tool.
import sim { Sim }
import tasks
import server/scenarios { start_command, wait }
import ./fake_proc { FakeThread, advance_timers, put }

// Runs a command that has to print a report, and returns the report. Just before the command wakes,
// this brings the timers up to date and calls `update` with the milliseconds since it began.
pub fn report_with(arguments: Str, update: fn(Int), exit_code: Int = 0) -> Text {
  command = start_command(arguments)
  var now_ms = 0
  while command.exit_code() is none {
    asleep_ms = Sim.time_to_alarm(0)
    if not (0 < asleep_ms < 3_600_000) {
      _ = tasks.sleep(0s)  // The command is still looking.
      continue
    }

    now_ms += asleep_ms
    advance_timers(asleep_ms)
    update(now_ms)
    wait(1ms * asleep_ms)
  }

  expect command.exit_code() == exit_code and command.stderr() == ""
  command.stdout()
}

// The same, but it calls `meanwhile` once, between the first look and the next.
pub fn report_of(arguments: Str, meanwhile: fn(), exit_code: Int = 0) -> Text {
  var is_due = true
  report_with(arguments, now_ms => {
    // A look that reads a timer again lasts a few milliseconds.
    if now_ms > 10 and replace(edit is_due, false) { meanwhile() }
  }, exit_code)
}

// Samples a robot that `play` describes at any time, from this long after it began.
pub fn report_from(start_ms: Int, arguments: Str, play: fn(Int)) -> Text {
  play(start_ms)
  report_with(arguments, now_ms => play(start_ms + now_ms))
}

// Samples threads that last, and keep their states. Their counters go from 0 to those given.
pub fn report_of_threads(arguments: Str, threads: [FakeThread], exit_code: Int = 0) -> Text {
  for thread in threads {
    put(FakeThread { ..thread, sleeps: 0, cpu_ticks: 0, extra_micros: 0, queued_ms: 0 })
  }

  report_of(arguments, () => {
    for thread in threads { put(thread) }
  }, exit_code)
}
