// Words the findings as plain text.
import unicode
import ./causes { matches_in }
import ./figures { cpu_share, per_second, rate, rate_text }
import ./folding { Rate, is_folded }
import ./matching { Match }
import ./plan { Estimate, Proposal }
import ./samples { Sample }
import ./threads { Entry, Task, Thread, Window }
import ./ticks
import ./timers { LeftOut, Source, Timer }
import ./tolerances { Limit, Rule }

fn label(task: Task) -> Text { "{task.name}[{task.id}]" }

fn timer_label(source: Source) -> Text {
  claim if source is :descriptor(fd) { result == "fd:{fd}" }
  claim if source is :loop_in(thread, _) { result == "loop:{label(thread)}" }

  match source {
    :descriptor(fd) => "fd:{fd}"
    :loop_in(thread, _) => "loop:{label(thread)}"
  }
}

type Row = List<Text>

data Table { title: Text, header: Row, rows: List<Row>, aligned: List<unicode.Align> = [] }

// A table that has no rows isn't shown. The layout replaces any control characters in a name.
fn Table.text(self) -> Text {
  claim @rows.is_empty() or result.ends_with(unicode.format_table([@header] + @rows, @aligned))

  if @rows.is_empty() { return "" }
  "\n{@title}\n" + unicode.format_table([@header] + @rows, @aligned)
}

fn ranking_row(entry: Entry) -> Row {
  claim result.size == 5 and match entry {
    :measured(thread) => result[0] == label(thread.process) and result[1] == label(thread.task)
    :unmeasured(rest) => result[0] == label(rest.process)
      and result[1] == "(unmeasured)"
      and result[4] == if rest.cpu.micros() * 2 > rest.window.micros() { "BUSY" } else { "wakes" }
  }

  claim (result[4] == "quiet") == (entry.activity() is :quiet)
  claim (result[4] == "NEVER SLEEPS") == (entry.activity() is :never_sleeps)

  state = entry.activity().label
  match entry {
    :measured(thread) => [
      label(thread.process),
      label(thread.task),
      per_second(thread.wakeups, thread.window),
      cpu_share(thread.cpu, thread.window),
      state,
    ]
    :unmeasured(rest) => [
      label(rest.process),
      "(unmeasured)",
      "-",
      cpu_share(rest.cpu, rest.window),
      state,
    ]
  }
}

// Whether a row of the ranking shows 5% CPU or more.
spec fn shows_work(row: Row) -> Bool {
  row.get(3) is some(cell)
    and cell.strip_suffix("%") is some(number)
    and number.to_float() is some(percent)
    and percent >= 5.0
}

// Folding goes by the state, the rate and the CPU that the thread's row would have.
pub proof fn folding_goes_by_the_row(thread: Thread, quiet_below: Rate?) {
  claim folding.is_working(thread) == shows_work(ranking_row(:measured(thread)))
  claim if ranking_row(:measured(thread)) returns row {
    is_folded(thread, quiet_below)
      == (quiet_below is some(limit)
        and (row[4] == "wakes" or row[4] == "quiet")
        and folding.is_below(row[2], limit)
        and not shows_work(row))
  }
}

fn entries(sample: Sample, quiet_below: Rate?) -> List<Entry> {
  claim every thread: Thread {
    result.count_of(:measured(thread))
      == if is_folded(thread, quiet_below) { 0 } else { sample.threads.count_of(thread) }
  }

  sample.threads
      .filter(thread => not is_folded(thread, quiet_below))
      .map(thread => Entry.measured(thread))
    + sample.remainders.map(rest => Entry.unmeasured(rest))
}

fn threads_table(sample: Sample, quiet_below: Rate?) -> Table {
  claim is_permutation(result.rows, entries(sample, quiet_below).map(ranking_row))
  claim every thread in sample.threads {
    is_folded(thread, quiet_below) or result.rows.has(ranking_row(:measured(thread)))
  }

  claim every rest in sample.remainders { result.rows.has(ranking_row(:unmeasured(rest))) }

  // The folded threads are just those that are missing, and none of them kept running.
  claim result.rows.size + sample.threads.count(thread => is_folded(thread, quiet_below))
    == sample.threads.size + sample.remainders.size
  claim every thread in sample.threads {
    if quiet_below is none or thread.activity is :never_sleeps | :busy {
      result.rows.has(ranking_row(:measured(thread)))
    }
  }

  // No option hides a thread that does real work.
  claim every thread in sample.threads {
    if shows_work(ranking_row(:measured(thread))) {
      result.rows.has(ranking_row(:measured(thread)))
    }
  }

  // Only quiet threads are printed below a quiet one, and those that never sleep come first.
  claim every low in 0..result.rows.size {
    every high in 0..low {
      (result.rows[high].get(4) != "quiet" or result.rows[low].get(4) == "quiet")
        and (result.rows[low].get(4) != "NEVER SLEEPS"
          or result.rows[high].get(4) == "NEVER SLEEPS")
    }
  }

  Table {
    title: "Threads, most restless first",
    header: ["PROCESS", "THREAD", "WAKEUPS/S", "CPU", "STATE"],
    rows: threads.ranked(entries(sample, quiet_below)).map(ranking_row),
    aligned: [:left, :left, :right, :right],
  }
}

fn not_shown_note(sample: Sample, quiet_below: Rate?) -> Text {
  spec missing = sample.threads.count(thread => is_folded(thread, quiet_below))
  claim result.is_empty() == (missing == 0)
  claim missing == 0
    or result.starts_with(
      "\nNot shown: {missing.with_noun("quiet thread", "quiet threads")}, with "
    )

  folded = sample.threads.filter(thread => is_folded(thread, quiet_below))
  if folded.is_empty() { return "" }
  count = folded.size.with_noun("quiet thread", "quiet threads")
  total = folded.sum(thread => rate(thread.wakeups, thread.window))
  "\nNot shown: {count}, with {rate_text(total)} wakeups a second in all.\n"
}

fn unmeasured_table(unmeasured: [samples.Unmeasured]) -> Table {
  claim result.rows.size == unmeasured.size
  claim every at, row in result.rows { row.get(1) == label(unmeasured[at].task) }

  Table {
    title: "Threads that couldn't be measured",
    header: ["PROCESS", "THREAD", "WHY"],
    rows: unmeasured.map(thread => [
      label(thread.process),
      label(thread.task),
      "{thread.change.name} during the sample",
    ]),
  }
}

fn matched_label(found: Match) -> Text {
  claim result.starts_with(label(found.thread.task))

  label(found.thread.task) + if found.is_ambiguous { " ?" } else { "" }
}

fn ambiguity_note(matches: [Match]) -> Text {
  if not matches.any(found => found.is_ambiguous) { return "" }
  "? Another thread of the process wakes at about the same rate, and the timer may be either one's.\n"
}

// Whether a row begins with this timer's process, name and present period.
spec fn is_row_of(row: Row, timer: Timer) -> Bool {
  row.size > 3
    and row[0] == label(timer.process)
    and row[1] == timer_label(timer.source)
    and row[2] == ticks.period_text(timer.schedule.period)
}

fn matching_thread(timer: Timer, matches: [Match]) -> Text {
  claim if timer.source is :loop_in(thread, _) {
    result == label(thread)
  } else if matches.any(found => found.timers.has(timer)) {
    any found in matches { found.timers.has(timer) and result == matched_label(found) }
  } else {
    result.starts_with("none")
  }

  if timer.source is :loop_in(thread, _) { return label(thread) }
  if matches.first_where(found => found.timers.has(timer)) is some(found) {
    return matched_label(found)
  }

  if timer.has_ticked { "none at this rate" } else { "none, as it didn't tick" }
}

fn timers_table(sampled: [Timer], matches: [Match]) -> Table {
  claim result.rows.size == sampled.size
  claim every at, row in result.rows {
    is_row_of(row, sampled[at]) and row[3] == matching_thread(sampled[at], matches)
  }

  Table {
    title: "Periodic timers",
    header: ["PROCESS", "TIMER", "PERIOD", "MATCHING THREAD"],
    rows: sampled.map(timer => [
      label(timer.process),
      timer_label(timer.source),
      ticks.period_text(timer.schedule.period),
      matching_thread(timer, matches),
    ]),
    aligned: [:left, :left, :right],
  }
}

fn unexplained_table(matches: [Match]) -> Table {
  // Each thread that has unexplained wakeups is listed with their count, and no other is.
  claim result.rows.size == matches.count(found => found.unexplained() > 0)
  claim every found in matches {
    found.unexplained() == 0 or any row in result.rows {
      row.size == 4
        and row[0] == label(found.thread.process)
        and row[1] == matched_label(found)
        and row[3] == "{found.unexplained()}"
    }
  }

  listed = matches.filter(found => found.unexplained() > 0).sorted_by(found => -found.unexplained())
  Table {
    title: "Wakeups that no timer explains",
    header: ["PROCESS", "THREAD", "WAKEUPS/S", "COUNT"],
    rows: listed.map(found => [
      label(found.thread.process),
      matched_label(found),
      per_second(found.unexplained(), found.thread.window),
      "{found.unexplained()}",
    ]),
    aligned: [:left, :left, :right, :right],
  }
}

fn unexplained_note(matches: [Match], sample: Sample) -> Text {
  spec is_all_measured = sample.unmeasured.is_empty() and sample.remainders.is_empty()
  claim (result == "\nNo wakeups are unexplained.\n")
    == (is_all_measured and matches.all(found => found.unexplained() == 0))
  claim result.is_empty() == (is_all_measured and matches.any(found => found.unexplained() > 0))

  if not sample.unmeasured.is_empty() or not sample.remainders.is_empty() {
    return "\nThe wakeups of the threads that couldn't be measured aren't counted.\n"
  }

  if matches.any(found => found.unexplained() > 0) { "" } else { "\nNo wakeups are unexplained.\n" }
}

fn left_out_row(timer: LeftOut) -> Row {
  [label(timer.process), timer_label(timer.source), timer.reason.description]
}

fn left_out_table(sample: Sample) -> Table {
  var rows = sample.left_out.filter(timer => not sample.hidden.has(timer.process)).map(left_out_row)
  for process in sample.hidden {
    rows.push([
      label(process),
      "any",
      "access is denied, so run this as the process's user or as root",
    ])

    rows.append(sample.left_out.filter(timer => timer.process == process).map(left_out_row))
  }

  Table { title: "Timers that were left out", header: ["PROCESS", "TIMER", "WHY"], rows }
}

fn limit_text(limit: Limit) -> Text {
  match limit {
    :unstated => "not stated"
    :critical => "critical"
    :no_whole_period => "no whole ms"
    :between(low, high) => "{low}-{high}ms"
  }
}

fn proposals_table(proposals: [Proposal]) -> Table {
  // Each period is printed beside its own timer.
  claim result.rows.size == proposals.size
  claim every at, row in result.rows {
    is_row_of(row, proposals[at].timer) and row.size == 5 and match proposals[at].new_ms {
      some(ms) => row[4] == "{ms}ms"
      none => row[4] == "unchanged"
    }
  }

  Table {
    title: "Proposed periods",
    header: ["PROCESS", "TIMER", "PERIOD", "TOLERANCE", "PROPOSED"],
    rows: proposals.map(proposal => [
      label(proposal.timer.process),
      timer_label(proposal.timer.source),
      ticks.period_text(proposal.timer.schedule.period),
      limit_text(proposal.limit),
      if proposal.new_ms is some(ms) { "{ms}ms" } else { "unchanged" },
    ]),
    aligned: [:left, :left, :right, :right, :right],
  }
}

fn line_numbers(rules: [Rule]) -> Text { rules.map(rule => "{rule.line}").join(", ") }

fn no_proposal_note(sample: Sample, rules: [Rule]) -> Text {
  claim result.is_empty() == not rules.any(rule => plan.is_unmatched_critical(rule, sample))

  unmatched = plan.unmatched_critical(sample, rules)
  if unmatched.is_empty() { return "" }
  "\nNo periods are proposed, since these critical lines match no timer: {line_numbers(unmatched)}\n"
}

// A slip in a line would leave its timer to a looser line, so this is shown.
fn unused_rules_warning(sample: Sample, rules: [Rule]) -> Text {
  claim result.is_empty()
    == every rule in rules { sample.timers.any(timer => tolerances.names(rule, timer)) }

  unused = plan.unused_rules(sample, rules)
  if unused.is_empty() { return "" }
  "\nWarning: these lines of the tolerances match no periodic timer: {line_numbers(unused)}\n"
}

fn estimate_row(name: Str, wakeups: Int, now: Int) -> Row {
  saved = now - wakeups
  percent = 100.0 * F64(saved) / F64(now)
  [name, per_second(wakeups, 1h), saved.with_commas(), "{percent.to_fixed(0)}%"]
}

fn estimate_table(estimate: Estimate) -> Table {
  claim estimate.now == 0 or any row in result.rows {
    row.get(0) == "proposed periods, started together"
      and row.get(2) == (estimate.now - estimate.proposed).with_commas()
  }

  Table {
    title: "Estimated processor wakeups from the periodic timers",
    header: ["TIMERS", "WAKEUPS/S", "SAVED/HOUR", "SAVED"],
    rows: if estimate.now == 0 {
      []
    } else {
      [
        ["as they run now", per_second(estimate.now, 1h)],
        estimate_row("same periods, started together", estimate.together, estimate.now),
        estimate_row("proposed periods, started together", estimate.proposed, estimate.now),
      ]
    },
    aligned: [:left, :right, :right, :right],
  }
}

fn loops_note(estimate: Estimate, sample: Sample) -> Text {
  claim result.is_empty()
    == (estimate.now == 0 or sample.timers.all(timer => timer.source is :descriptor(_)))

  if estimate.now == 0 or not sample.has_loops() { return "" }
  "\nLoops count as sharing no ticks now. "
    + "To share them, a loop has to wait for absolute times from the common start.\n"
}

fn not_included_note(estimate: Estimate, matches: [Match]) -> Text {
  claim result.is_empty() == (estimate.now == 0 or matches.all(found => found.unexplained() == 0))

  if estimate.now == 0 or matches.all(found => found.unexplained() == 0) { return "" }
  total = matches.sum(found => rate(found.unexplained(), found.thread.window))
  "\nNot included: {rate_text(total)} wakeups a second that no timer explains.\n"
}

fn below_ranking(sample: Sample, rules: [Rule]) -> Text {
  // The report has each table that a rule relies on, made from the whole sample and all the lines.
  claim result.contains(unmeasured_table(sample.unmeasured).text())
  claim result.contains(timers_table(sample.timers, matches_in(sample)).text())
  claim result.contains(unexplained_table(matches_in(sample)).text())
  claim result.contains(proposals_table(plan.propose(sample, rules).proposals).text())
  claim result.contains(no_proposal_note(sample, rules))
  claim result.contains(unused_rules_warning(sample, rules))
  claim result.contains(estimate_table(plan.propose(sample, rules).estimate).text())
  claim result.ends_with(
    loops_note(plan.propose(sample, rules).estimate, sample)
      + not_included_note(plan.propose(sample, rules).estimate, matches_in(sample))
  )

  matches = matches_in(sample)
  proposed = plan.propose(sample, rules)
  findings = unmeasured_table(sample.unmeasured).text()
    + timers_table(sample.timers, matches).text()
    + ambiguity_note(matches)
    + left_out_table(sample).text()
    + unexplained_table(matches).text()
    + unexplained_note(matches, sample)
  advice = proposals_table(proposed.proposals).text()
    + no_proposal_note(sample, rules)
    + unused_rules_warning(sample, rules)
    + estimate_table(proposed.estimate).text()
    + loops_note(proposed.estimate, sample)
    + not_included_note(proposed.estimate, matches)
  prove advice.contains(estimate_table(proposed.estimate).text())
  findings + advice
}

fn first_line(sample: Sample, length: Window) -> Text {
  thread_count = sample.threads.size.with_noun("thread", "threads")
  process_count = sample.processes.size.with_noun("process", "processes")
  "Sampled {thread_count} of {process_count} for {length}.\n"
}

pub fn text(sample: Sample, length: Window, rules: [Rule], quiet_below: Rate?) -> Text {
  claim result
    == first_line(sample, length)
      + threads_table(sample, quiet_below).text()
      + not_shown_note(sample, quiet_below)
      + below_ranking(sample, rules)

  first_line(sample, length)
    + threads_table(sample, quiet_below).text()
    + not_shown_note(sample, quiet_below)
    + below_ranking(sample, rules)
}
