// Words the findings as plain text.
import unicode
import ./sampler { Sample }
import ./threads { Task, Thread, Window }
import ./ticks

fn label(task: Task) -> Text { "{task.name}[{task.id}]" }

fn per_second(count: Int, window: Duration) -> Text {
  (F64(count) / window.float_seconds()).to_fixed(2)
}

// Lays out a titled table, or nothing if it has no rows. The layout replaces any control characters
// in a name.
fn section(
  title: Str,
  take header: List<Text>,
  take rows: List<List<Text>>,
  aligned: [unicode.Align] = [],
) -> Text {
  if rows.is_empty() { return "" }
  rows.insert(0, header)
  "\n{title}\n{unicode.format_table(rows, aligned)}"
}

fn thread_row(thread: Thread) -> List<Text> {
  cpu_percent = 100.0 * thread.cpu.float_seconds() / thread.window.float_seconds()
  [
    label(thread.process),
    label(thread.task),
    per_second(thread.wakeups, thread.window),
    "{cpu_percent.to_fixed(0)}%",
    thread.activity.label,
  ]
}

fn threads_section(sample: Sample) -> Text {
  section(
    "Threads, most restless first",
    ["PROCESS", "THREAD", "WAKEUPS/S", "CPU", "STATE"],
    threads.ranked(sample.threads).map(thread_row),
    [:left, :left, :right, :right],
  )
}

fn unmeasured_section(sample: Sample) -> Text {
  section(
    "Threads that couldn't be measured",
    ["PROCESS", "THREAD", "WHY"],
    sample.unmeasured.map(thread => [
      label(thread.process),
      label(thread.task),
      "{thread.change.name} during the sample",
    ]),
  )
}

fn timers_section(sample: Sample) -> Text {
  section(
    "Periodic timers",
    ["PROCESS", "TIMER", "PERIOD"],
    sample.timers.map(timer => [
      label(timer.process),
      "fd:{timer.fd}",
      ticks.period_text(timer.schedule.period),
    ]),
    [:left, :left, :right],
  )
}

fn left_out_section(sample: Sample) -> Text {
  var rows = List<List<Text>>()
  for timer in sample.unsteady_timers {
    rows.push([label(timer.process), "fd:{timer.fd}", timer.reason.description])
  }

  for process in sample.hidden {
    rows.push([
      label(process),
      "any",
      "access is denied, so run this as the process's user or as root",
    ])
  }

  section("Timers that were left out", ["PROCESS", "TIMER", "WHY"], rows)
}

fn estimate_section(sample: Sample) -> Text {
  if sample.timers.is_empty() { return "" }
  schedules = sample.timers.map(timer => timer.schedule)
  together = ticks.wakeups_together(schedules.map(schedule => schedule.period), ticks.hour)
  section(
    "Estimated processor wakeups from the periodic timers",
    ["TIMERS", "WAKEUPS/S"],
    [
      ["as they run now", per_second(ticks.wakeups(schedules, ticks.hour), 1h)],
      ["started together", per_second(together, 1h)],
    ],
    [:left, :right],
  )
}

pub fn text(sample: Sample, length: Window) -> Text {
  thread_count = sample.threads.size.with_noun("thread", "threads")
  process_count = sample.processes.size.with_noun("process", "processes")
  "Sampled {thread_count} of {process_count} for {length}.\n"
    + threads_section(sample)
    + unmeasured_section(sample)
    + timers_section(sample)
    + left_out_section(sample)
    + estimate_section(sample)
}
