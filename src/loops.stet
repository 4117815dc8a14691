// Loops that have no periodic descriptor. /proc doesn't show them, so the tolerances declare them,
// and all that can be checked is whether their thread wakes often enough.
import ./matching
import ./threads { Thread }
import ./ticks { Period, Schedule }
import ./timers { Source, Timer, WhyLeftOut }
import ./tolerances { Rule }

// A sample has to be long enough for a thread's loops to wake it this many times.
const min_wakeups = 5

pub spec fn is_declared(thread: Thread, period: Period, rules: [Rule]) -> Bool {
  rules.any(rule => {
    rule.timers is :loops(_, _)
      and tolerances.names_source(rule, thread.process, :loop_in(thread.task, []), period)
  })
}

// The periods of a thread's loops, each once, from the shortest.
pub fn declared(thread: Thread, rules: [Rule]) -> List<Period> {
  claim every period: Period { result.has(period) == is_declared(thread, period, rules) }
  claim every at in 1..result.size { result[at - 1] < result[at] }

  source = Source.loop_in(thread.task, [])
  var periods = List<Period>()
  for rule in rules {
    invariant every period: Period { periods.count_of(period) <= 1 }

    if rule.timers is :loops(_, period) and rule.applies_to_source(thread.process, source, period) {
      periods.push_unique(period)
    }
  }

  periods.sorted()
}

pub fn as_timers(thread: Thread, drivers: [Size], periods: [Period]) -> List<Timer> {
  claim result.size == periods.size
  claim every at, timer in result {
    timer.process == thread.process
      and timer.schedule.period == periods[at]
      and timer.source is :loop_in(task, left_out)
      and task == thread.task
      and left_out == drivers
  }

  source = Source.loop_in(thread.task, copy drivers)
  periods.map(period => Timer { process: thread.process, source, schedule: Schedule { period } })
}

// Whether a thread woke for nine tenths of its loops' wakeups, rounded down, of at least five.
pub spec fn bears_out(thread: Thread, periods: [Period]) -> Bool {
  due = ticks.aligned_wakeups(periods, thread.window.micros() * 1000)
  due >= 5 and (thread.wakeups + 1) * 10 > due * 9
}

// Why a thread's loops are all left out, or none if the sample bears them out.
pub fn refusal(thread: Thread, periods: [Period]) -> WhyLeftOut? {
  spec due = ticks.aligned_wakeups(periods, thread.window.micros() * 1000)
  claim (result is none) == bears_out(thread, periods)
  claim result is none or result == if due < 5 { :short_sample } else { :too_seldom }

  // A thread that never sleeps is never taken for a loop that could be slowed down.
  claim if result is none { thread.wakeups >= 4 }

  count = ticks.count_aligned_wakeups(periods, thread.window.micros() * 1000)
  if count < min_wakeups { return :short_sample }
  if thread.wakeups < count * 9 / 10 { :too_seldom } else { none }
}

// A thread's own loops, among the periodic timers.
pub fn in_thread(thread: Thread, timers: [Timer]) -> List<Timer> {
  claim every timer: Timer {
    result.count_of(timer)
      == if timer.process == thread.process
          and timer.source is :loop_in(task, _)
          and task == thread.task {
            timers.count_of(timer)
          } else {
            0
          }
  }

  timers.filter(timer => {
    timer.source is :loop_in(task, _) and task == thread.task and timer.process == thread.process
  })
}

// How many of a thread's wakeups are put down to its loops. Their phases are unknown, so each may
// have ticks of its own.
pub fn explained(thread: Thread, timers: [Timer]) -> Size {
  claim result == min(thread.wakeups, matching.most_ticks(thread, in_thread(thread, timers)))

  span = thread.window.micros() * 1000
  min(thread.wakeups, in_thread(thread, timers).sum(timer => span / timer.schedule.period + 1))
}

// The wakeups that a thread's loops cause in an hour as they run now, at the rate that was
// measured, but no faster than they're said to tick.
pub fn wakeups_in_an_hour(thread: Thread, timers: [Timer]) -> Int {
  claim result == min(
    explained(thread, timers) * 3600 * 1_000_000 / thread.window.micros(),
    in_thread(thread, timers).sum(timer => 3600 * 1_000_000_000 / timer.schedule.period),
  )
  claim if in_thread(thread, timers).is_empty() { result == 0 }

  measured = i128(explained(thread, timers)) * (ticks.hour / 1000) / thread.window.micros()
  stated = in_thread(thread, timers).sum(timer => ticks.hour / timer.schedule.period)
  Int(min(measured, stated))
}
