// What the user has stated about how far each timer's period may move.
import ./threads { Task }
import ./ticks { Nanos, Period, millisecond }
import ./timers { LeftOut, Source, Timer }

// The longest whole period that Linux can keep.
pub const max_ms = 9_223_372_036_854

pub type Ms = Int where 1 <= it <= max_ms

pub type Processes = any_process | with_id(Size) | called(Text)
pub type Threads = with_id(Size) | called(Text)
pub type Timers = any_timer | with_fd(Size) | with_period(Period) | loops(Threads, Period)
pub type Tolerance = critical | time(Nanos) | percent(millionths: Nanos)

pub data Rule { line: Int, processes: Processes, timers: Timers, tolerance: Tolerance }

spec fn names_thread(named: Threads, thread: Task) -> Bool {
  named == :with_id(thread.id)
    or named == :called(thread.name)
    or (named is :called(name) and threads.is_cut_from(thread.name, name))
}

// Whether a line names a timer, as README.md defines it. The period is none if it has no
// interval. The claims use this and the code uses `applies_to_source`. They're kept apart so
// that a slip in either one fails the proof.
pub spec fn names_source(rule: Rule, process: Task, source: Source, period: Period?) -> Bool {
  names_process = rule.processes is :any_process
    or rule.processes == :with_id(process.id)
    or rule.processes == :called(process.name)
    or (rule.processes is :called(name) and threads.is_cut_from(process.name, name))
  names_timer = rule.timers is :any_timer
    or (rule.timers is :with_fd(fd) and source == :descriptor(fd))
    or (period is some(interval) and rule.timers == :with_period(interval))
  names_loop = source is :loop_in(thread, drivers)
    and ((rule.timers is :with_fd(driver) and drivers.has(driver))
      or (rule.timers is :loops(named, stated)
        and period == stated
        and names_thread(named, thread)))
  names_process and (names_timer or names_loop)
}

pub spec fn names(rule: Rule, timer: Timer) -> Bool {
  names_source(rule, timer.process, timer.source, timer.schedule.period)
}

// A timer that was left out is named by any period that it had, or in a way that needs none.
pub spec fn names_left_out(rule: Rule, timer: LeftOut) -> Bool {
  names_source(rule, timer.process, timer.source, none)
    or timer.periods.any(period => names_source(rule, timer.process, timer.source, period))
}

pub fn Rule.applies_to_source(self, process: Task, source: Source, period: Period?) -> Bool {
  claim result == names_source(self, process, source, period)

  has_process = match @processes {
    :any_process => true
    :with_id(id) => process.id == id
    :called(name) => process.is_called(name)
  }

  has_process and match @timers {
    :any_timer => true
    :with_fd(named) => match source {
      :descriptor(fd) => fd == named
      :loop_in(_, drivers) => drivers.has(named)
    }
    :with_period(named) => period == named
    :loops(named, stated) => period == stated and source is :loop_in(thread, _) and match named {
      :with_id(id) => thread.id == id
      :called(name) => thread.is_called(name)
    }
  }
}

pub fn Rule.applies_to(self, timer: Timer) -> Bool {
  claim result == names(self, timer)

  @applies_to_source(timer.process, timer.source, timer.schedule.period)
}

pub fn Rule.applies_to_left_out(self, timer: LeftOut) -> Bool {
  claim result == names_left_out(self, timer)

  @applies_to_source(timer.process, timer.source, none)
    or timer.periods.any(period => @applies_to_source(timer.process, timer.source, period))
}

pub spec fn is_within(tolerance: Tolerance, period: Int, ms: Int) -> Bool {
  change = max(ms * 1_000_000 - period, period - ms * 1_000_000)
  match tolerance {
    :critical => false
    :time(nanos) => change <= nanos
    :percent(millionths) => change * 100 * 1_000_000 <= period * millionths
  }
}

// A period is permitted if some line is about the timer, and it's within what each such line says.
pub spec fn is_permitted(rules: [Rule], timer: Timer, ms: Int) -> Bool {
  rules.any(rule => names(rule, timer)) and every rule in rules {
    if names(rule, timer) { is_within(rule.tolerance, timer.schedule.period, ms) }
  }
}

// The whole periods that a timer may be given.
pub type Limit = unstated | critical | no_whole_period | between(low: Ms, high: Ms)

pub fn Limit.allows(self, ms: Int) -> Bool { self is :between(low, high) and low <= ms <= high }

fn Tolerance.limit(self, period: Period) -> Limit {
  claim every ms: Ms { result.allows(ms) == is_within(self, period, ms) }
  claim result is not :unstated

  slack: i128 = match self {
    :critical => return :critical
    :time(nanos) => nanos
    :percent(millionths) => i128(period) * millionths / 100_000_000
  }

  low = max((period - slack + millisecond - 1) / millisecond, 1)
  high = min((period + slack) / millisecond, max_ms)
  if low <= high { :between(Int(low), Int(high)) } else { :no_whole_period }
}

fn Limit.combined_with(self, other: Limit) -> Limit {
  match (self, other) {
    (:unstated, only) | (only, :unstated) => only
    (:critical, _) | (_, :critical) => :critical
    (:between(a, b), :between(c, d)) if max(a, c) <= min(b, d) => :between(max(a, c), min(b, d))
    else => :no_whole_period
  }
}

// The strictest line wins, so the order of the lines doesn't matter.
pub fn limit(rules: [Rule], timer: Timer) -> Limit {
  claim every ms: Ms { result.allows(ms) == is_permitted(rules, timer, ms) }
  claim (result is :unstated) == not rules.any(rule => names(rule, timer))
  claim (result is :critical)
    == rules.any(rule => names(rule, timer) and rule.tolerance is :critical)

  var strictest = Limit.unstated
  for at, rule in rules {
    invariant (strictest is :unstated) == not rules[..at].any(each => names(each, timer))

    // The limit so far allows just what the lines so far permit.
    invariant every ms: Ms { strictest.allows(ms) == is_permitted(rules[..at], timer, ms) }

    if rule.applies_to(timer) {
      strictest = strictest.combined_with(rule.tolerance.limit(timer.schedule.period))
    }
  }

  strictest
}
