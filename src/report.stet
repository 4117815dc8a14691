// Words the findings as plain text.
import unicode
import ./matching { Match }
import ./plan { Estimate, Proposal }
import ./sampler { Sample }
import ./threads { Task, Thread, Window }
import ./ticks
import ./tolerances { Limit, Rule }

fn label(task: Task) -> Text { "{task.name}[{task.id}]" }

fn per_second(count: Int, window: Duration) -> Text {
  (F64(count) / window.float_seconds()).to_fixed(2)
}

// Lays out a titled table, or nothing if it has no rows. The layout replaces any control characters
// in a name.
fn section(
  title: Str,
  take header: List<Text>,
  take rows: List<List<Text>>,
  aligned: [unicode.Align] = [],
) -> Text {
  if rows.is_empty() { return "" }
  rows.insert(0, header)
  "\n{title}\n{unicode.format_table(rows, aligned)}"
}

fn thread_row(thread: Thread) -> List<Text> {
  cpu_percent = 100.0 * thread.cpu.float_seconds() / thread.window.float_seconds()
  [
    label(thread.process),
    label(thread.task),
    per_second(thread.wakeups, thread.window),
    "{cpu_percent.to_fixed(0)}%",
    thread.activity.label,
  ]
}

fn threads_section(sample: Sample) -> Text {
  section(
    "Threads, most restless first",
    ["PROCESS", "THREAD", "WAKEUPS/S", "CPU", "STATE"],
    threads.ranked(sample.threads).map(thread_row),
    [:left, :left, :right, :right],
  )
}

fn unmeasured_section(sample: Sample) -> Text {
  section(
    "Threads that couldn't be measured",
    ["PROCESS", "THREAD", "WHY"],
    sample.unmeasured.map(thread => [
      label(thread.process),
      label(thread.task),
      "{thread.change.name} during the sample",
    ]),
  )
}

fn matched_label(found: Match) -> Text {
  label(found.thread.task) + if found.is_ambiguous { " ?" } else { "" }
}

fn ambiguity_note(matches: [Match]) -> Text {
  if not matches.any(found => found.is_ambiguous) { return "" }
  "? Another thread of the process wakes at about the same rate, and the timer may be either one's.\n"
}

fn timers_section(sample: Sample, matches: [Match]) -> Text {
  var woken = Map<(Size, Size), Text>()
  for found in matches {
    for timer in found.timers { woken[(timer.process.id, timer.fd)] = matched_label(found) }
  }

  rows: List<List<Text>> = sample.timers.map(timer => {
    unmatched = if timer.has_ticked { "none at this rate" } else { "none, as it didn't tick" }
    thread: Text = woken.get((timer.process.id, timer.fd)) else unmatched
    [label(timer.process), "fd:{timer.fd}", ticks.period_text(timer.schedule.period), thread]
  })

  section("Periodic timers", ["PROCESS", "TIMER", "PERIOD", "MATCHING THREAD"], rows, [
    :left,
    :left,
    :right,
  ]) + ambiguity_note(matches)
}

fn unexplained_section(matches: [Match]) -> Text {
  listed = matches.filter(found => found.unexplained() > 0).sorted_by(found => -found.unexplained())
  if listed.is_empty() { return "\nNo wakeups are unexplained.\n" }
  section(
    "Wakeups that no timer explains",
    ["PROCESS", "THREAD", "WAKEUPS/S", "COUNT"],
    listed.map(found => [
      label(found.thread.process),
      matched_label(found),
      per_second(found.unexplained(), found.thread.window),
      "{found.unexplained()}",
    ]),
    [:left, :left, :right, :right],
  )
}

fn left_out_section(sample: Sample) -> Text {
  var rows = List<List<Text>>()
  for timer in sample.unsteady_timers {
    rows.push([label(timer.process), "fd:{timer.fd}", timer.reason.description])
  }

  for process in sample.hidden {
    rows.push([
      label(process),
      "any",
      "access is denied, so run this as the process's user or as root",
    ])
  }

  section("Timers that were left out", ["PROCESS", "TIMER", "WHY"], rows)
}

fn limit_text(limit: Limit) -> Text {
  match limit {
    :unstated => "not stated"
    :critical => "critical"
    :no_whole_period => "no whole ms"
    :between(low, high) => "{low}-{high}ms"
  }
}

fn proposals_section(proposals: [Proposal]) -> Text {
  section(
    "Proposed periods",
    ["PROCESS", "TIMER", "PERIOD", "TOLERANCE", "PROPOSED"],
    proposals.map(proposal => [
      label(proposal.timer.process),
      "fd:{proposal.timer.fd}",
      ticks.period_text(proposal.timer.schedule.period),
      limit_text(proposal.limit),
      if proposal.new_ms is some(ms) { "{ms}ms" } else { "unchanged" },
    ]),
    [:left, :left, :right, :right, :right],
  )
}

// A slip in a line that says `critical` would leave its timer to a looser line, so this is shown.
fn unused_rules_warning(sample: Sample, rules: [Rule]) -> Text {
  unused = rules.filter(rule => not sample.timers.any(timer => rule.applies_to(timer)))
  if unused.is_empty() { return "" }
  lines = unused.map(rule => "{rule.line}").join(", ")
  "\nWarning: these lines of the tolerances match no periodic timer: {lines}\n"
}

fn estimate_row(timers: Str, wakeups: Int, now: Int) -> List<Text> {
  saved = now - wakeups
  percent = 100.0 * F64(saved) / F64(now)
  [timers, per_second(wakeups, 1h), saved.with_commas(), "{percent.to_fixed(0)}%"]
}

fn estimate_section(estimate: Estimate) -> Text {
  if estimate.now == 0 { return "" }
  section(
    "Estimated processor wakeups from the periodic timers",
    ["TIMERS", "WAKEUPS/S", "SAVED/HOUR", "SAVED"],
    [
      ["as they run now", per_second(estimate.now, 1h)],
      estimate_row("same periods, started together", estimate.together, estimate.now),
      estimate_row("proposed periods, started together", estimate.proposed, estimate.now),
    ],
    [:left, :right, :right, :right],
  )
}

pub fn text(sample: Sample, length: Window, rules: [Rule]) -> Text {
  matches = matching.match_timers(sample.threads, sample.timers)
  proposed = plan.propose(sample.timers, rules)
  thread_count = sample.threads.size.with_noun("thread", "threads")
  process_count = sample.processes.size.with_noun("process", "processes")
  "Sampled {thread_count} of {process_count} for {length}.\n"
    + threads_section(sample)
    + unmeasured_section(sample)
    + timers_section(sample, matches)
    + left_out_section(sample)
    + unexplained_section(matches)
    + proposals_section(proposed.proposals)
    + unused_rules_warning(sample, rules)
    + estimate_section(proposed.estimate)
}
