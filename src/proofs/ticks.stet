// Why the counts in ticks.stet equal a count of every moment.
part of ticks

spec fn euclid(a: Int, b: Int) -> Int {
  decreases b

  if a < 0 or b <= 0 { a } else { euclid(b, a % b) }
}

proof fn euclid_divides(a: Int, b: Int) {
  require a >= 1, b >= 0
  decreases b
  claim 1 <= euclid(a, b) <= a and a % euclid(a, b) == 0 and b % euclid(a, b) == 0

  if b > 0 { euclid_divides(b, a % b) }
}

// What divides both k * a and k * b divides each remainder on the way to their common divisor.
proof fn euclid_keeps_divisors(a: Int, b: Int, k: Int, divisor: Int) {
  require a >= 0, b >= 0, k >= 0, divisor >= 1, k * a % divisor == 0, k * b % divisor == 0
  decreases b
  claim k * euclid(a, b) % divisor == 0

  if b > 0 { euclid_keeps_divisors(b, a % b, k, divisor) }
}

// Whether the ticks of `period` that `other` shares are just those whose number `stride` divides.
spec fn is_stride(stride: Int, period: Int, other: Int) -> Bool {
  opaque
  stride >= 1
    and other >= 1
    and every tick: Nanos { (tick * period % other == 0) == (tick % stride == 0) }
}

// std gives no way to work with a gcd's multiples, so this goes by Euclid's algorithm.
proof fn shared_tick(period: Period, other: Period, tick: Nanos) {
  claim (tick * period % other == 0) == (tick % stride(period, other) == 0)

  common = other.gcd(period)
  step = stride(period, other)
  prove other == step * common
  if tick * period % other == 0 {
    least = euclid(period, other)
    euclid_divides(period, other)
    euclid_keeps_divisors(period, other, tick, other)
    prove common == common / least * least
    times = tick * least / other * (common / least)
    prove tick == times * step
  }
}

proof fn stride_is_right(period: Period, other: Period) {
  claim is_stride(stride(period, other), period, other)

  prove every tick: Nanos {
    (tick * period % other == 0) == (tick % stride(period, other) == 0)
  } by {
    shared_tick(period, other, tick)
  }
}

proof fn one_more_moment(periods: [Period], span: Int) {
  require span >= 1
  claim aligned_moments(periods, span)
    == aligned_moments(periods, span - 1) + Int(any_ticks_at(periods, span))
}

// A timer adds its ticks, less the shared ones, which are counted as if strides were periods.
proof fn added_moments(period: Period, others: [Period], strides: [Period], span: Nanos) {
  require strides.size == others.size
  require every at in 0..others.size { is_stride(strides[at], period, others[at]) }
  decreases span
  claim aligned_moments(others + [period], span) - aligned_moments(others, span)
    == span / period - aligned_moments(strides, span / period)

  if span > 0 {
    added_moments(period, others, strides, span - 1)
    one_more_moment(others + [period], span)
    one_more_moment(others, span)
    tick = span / period
    if span % period == 0 {
      one_more_moment(strides, tick)
      prove every at in 0..others.size { (span % others[at] == 0) == (tick % strides[at] == 0) }
    }
  }
}

// Timers add no wakeups to others, if each one that ticks within the span is on a beat of theirs.
proof fn covered_adds_nothing(periods: [Period], beats: [Period], span: Int) {
  require every period in periods { period > span or any_ticks_at(beats, period) }
  decreases span
  claim aligned_moments(periods, span) <= aligned_moments(beats, span)

  if span > 0 { covered_adds_nothing(periods, beats, span - 1) }
}

proof fn leaders_have_every_tick(leaders: [Schedule], schedules: [Schedule], span: Int) {
  require are_leaders_of(leaders, schedules)
  claim aligned_moments_of(leaders, span) == aligned_moments_of(schedules, span)

  covered_adds_nothing(leaders.map(each => each.period), schedules.map(each => each.period), span)
  covered_adds_nothing(schedules.map(each => each.period), leaders.map(each => each.period), span)
}

// Among timers that keep in step, one more adds to their leaders just what it adds to them all.
pub proof fn leaders_stand_for_all(
  leaders: [Schedule],
  schedules: [Schedule],
  next: Schedule,
  span: Int,
) {
  require are_leaders_of(leaders, schedules)
  claim if keep_in_step(schedules + [next]) {
    keep_in_step(leaders + [next])
      and leaders.any(leader => next.follows(leader))
        == schedules.any(each => next.period % each.period == 0)
  }

  claim aligned_moments_of(leaders, span) == aligned_moments_of(schedules, span)
  claim aligned_moments_of(schedules + [next], span)
    == if leaders.any(leader => next.follows(leader)) {
      aligned_moments_of(leaders, span)
    } else {
      aligned_moments_of(leaders + [next], span)
    }

  if leaders.any(leader => next.follows(leader)) {
    leaders_have_every_tick(leaders, schedules + [next], span)
  } else {
    leaders_have_every_tick(leaders + [next], schedules + [next], span)
  }
}

proof fn at_most_all_ticks(schedules: [Schedule], span: Nanos) {
  decreases schedules.size
  claim aligned_moments_of(schedules, span) <= schedules.sum(each => span / each.period)

  if schedules.last() is some(last) {
    rest = schedules[..schedules.size - 1]
    at_most_all_ticks(rest, span)
    adds_at_most_its_ticks(last.period, rest.map(each => each.period), span)
  }
}

proof fn adds_at_most_its_ticks(period: Period, others: [Period], span: Nanos) {
  decreases span
  claim aligned_moments(others + [period], span) <= aligned_moments(others, span) + span / period

  if span > 0 { adds_at_most_its_ticks(period, others, span - 1) }
}

// Whether these are the wakeups up to a moment, and the end of the last one.
spec fn is_counted(schedules: [Schedule], moment: Int, count: Int, awake_until: Int) -> Bool {
  count == phased_wakeup_times(schedules, moment).size
    and awake_until
      == if phased_wakeup_times(schedules, moment).last() is some(last) { last + 50_000 } else { 0 }
}

proof fn no_wakeup_between(schedules: [Schedule], ticks: [u32], start: Int, done: Int, until: u32) {
  require 0 <= start, 0 <= done <= until
  require every at: u32 {
    if 1 <= at <= until and has_tick_at(schedules, start + at) { ticks.has(at) }
  }

  require every at in ticks { at <= done or at > until }
  decreases until
  claim phased_wakeup_times(schedules, start + until)
    == phased_wakeup_times(schedules, start + done)

  if done < until { no_wakeup_between(schedules, ticks, start, done, until - 1) }
}

proof fn started_together(periods: [Period], schedules: [Schedule], span: Nanos) {
  require schedules.size == periods.size
  require every at in 0..periods.size {
    schedules[at].period == periods[at] and schedules[at].phase == 0
  }

  decreases span
  claim phased_wakeup_times(schedules, span) == aligned_wakeup_times(periods, span)

  if span > 0 { started_together(periods, schedules, span - 1) }
}

proof fn at_most_a_wakeup_each(periods: [Period], span: Nanos) {
  decreases span
  claim aligned_wakeup_times(periods, span).size <= aligned_moments(periods, span)

  if span > 0 { at_most_a_wakeup_each(periods, span - 1) }
}

// If all ticks are on steps of over 50 microseconds, each moment with a tick is a wakeup.
proof fn a_wakeup_each(periods: [Period], step: Int, span: Nanos) {
  require step > 50_000, every period in periods { period % step == 0 }
  decreases span
  claim aligned_wakeup_times(periods, span).size == aligned_moments(periods, span)
  claim if aligned_wakeup_times(periods, span).last() is some(last) {
    last <= span and last % step == 0
  }

  if span > 0 {
    a_wakeup_each(periods, step, span - 1)
    prove if any_ticks_at(periods, span) { span % step == 0 }
  }
}

proof fn same_wakeups(periods: [Period], beats: [Period], span: Nanos) {
  require every beat in beats { periods.has(beat) }
  require every period in periods { any_ticks_at(beats, period) }
  decreases span
  claim aligned_wakeup_times(periods, span) == aligned_wakeup_times(beats, span)

  if span > 0 { same_wakeups(periods, beats, span - 1) }
}
