// The arithmetic of periodic timers. Times are in nanoseconds, as the kernel keeps them.
//
// The words in a count's name say what it counts:
// - `moments` are those at which a timer ticks. Ticks are only joined in the very same nanosecond.
// - `wakeups` are the processor's. Each joins the ticks of the 50 microseconds from its first.
//   Beside a timer that's at least that fast, `aligned_wakeups` falls back on moments.
// - `aligned` timers all start together at 0, so only their periods matter.
// - `phased` timers have the phases that were measured.
// - `count_` is exact, and is proved equal to a spec function. `estimate_` may be off.
part proofs/ticks

import sorted/numbers
import ./drift

pub type Nanos = Int where it >= 0
pub type Period = Int where it >= 1

// A number of milliseconds, whose smallest unit is a nanosecond.
pub type Millis = Decimal(6)

pub const millisecond = 1_000_000
pub const hour = 3_600_000_000_000

// Ticks that are this close are handled in one wakeup. It's the slack that Linux gives a sleep.
pub const same_moment = 50_000

// The work of telling apart the ticks that staggered timers share may double with each of them.
const max_staggered = 10

// Ticks are put in order this much of the time at once, so that they fit in the processor's cache.
const batch = 1_000_000_000

// When a timer ticks: `phase` after the sample began, and every `period` from then on. The phase
// was measured, and may be off by `blur` either way.
pub data Schedule { period: Period, phase: Nanos = 0, blur: Nanos = 0 }

// Whether two timers ever tick at the same moment, as they do if they were started together.
pub fn Schedule.is_in_step_with(self, other: Schedule) -> Bool {
  claim if @phase == other.phase { result }
  claim if @period == other.period {
    result
      == ((@phase - other.phase).floor_mod(@period) <= 50_000 + @blur + other.blur
        or (other.phase - @phase).floor_mod(@period) <= 50_000 + @blur + other.blur)
  }

  // The gaps between their ticks differ by multiples of this.
  step = @period.gcd(other.period)
  gap = (@phase - other.phase).floor_mod(step)
  min(gap, step - gap) <= i128(same_moment) + @blur + other.blur
}

// Whether a timer only ticks when the other does, so that it adds no wakeups in any span of time.
pub fn Schedule.follows(self, other: Schedule) -> Bool {
  @period % other.period == 0 and @is_in_step_with(other)
}

// Whether a timer ticks at this moment, if they all started at 0.
pub spec fn any_ticks_at(periods: [Period], moment: Int) -> Bool {
  periods.any(period => moment % period == 0)
}

// How many of the moments in 1..=span have a tick, found by looking at each of them.
pub spec fn aligned_moments(periods: [Period], span: Int) -> Int {
  range_list(1, span + 1).count(moment => any_ticks_at(periods, moment))
}

// Whether a timer ticks at this moment, with the phase that it has.
pub spec fn ticks_at(schedule: Schedule, moment: Int) -> Bool {
  (moment - schedule.phase) % schedule.period == 0
}

pub spec fn has_tick_at(schedules: [Schedule], moment: Int) -> Bool {
  schedules.any(each => ticks_at(each, moment))
}

// When timers wake the processor, found by looking at each moment in 1..=span. A wakeup handles all
// the ticks of the next 50 microseconds.
pub spec fn phased_wakeup_times(schedules: [Schedule], span: Int) -> [Int] {
  decreases span

  if span <= 0 { return [] }
  earlier = phased_wakeup_times(schedules, span - 1)
  is_awake = earlier.last() is some(last) and span - last <= 50_000
  if has_tick_at(schedules, span) and not is_awake { earlier + [span] } else { earlier }
}

// The same, for timers that start together.
pub spec fn aligned_wakeup_times(periods: [Period], span: Int) -> [Int] {
  decreases span

  if span <= 0 { return [] }
  earlier = aligned_wakeup_times(periods, span - 1)
  is_awake = earlier.last() is some(last) and span - last <= 50_000
  if any_ticks_at(periods, span) and not is_awake { earlier + [span] } else { earlier }
}

// How many those are. Beside a timer of 50 microseconds or less, each moment with a tick counts.
pub spec fn aligned_wakeups(periods: [Period], span: Int) -> Int {
  if periods.all(period => period > 50_000) {
    aligned_wakeup_times(periods, span).size
  } else {
    aligned_moments(periods, span)
  }
}

pub spec fn are_whole_ms(periods: [Period]) -> Bool {
  periods.all(period => period % 1_000_000 == 0)
}

// Tick number k of a timer is shared with the other period if k is a multiple of this.
fn stride(period: Period, other: Period) -> Period { Period(other / other.gcd(period)) }

// Counts the moments in 1..=span that are a multiple of `period`, and of none of the `others`.
pub fn count_unshared_ticks(period: Period, others: [Period], span: Nanos) -> Int {
  claim result == aligned_moments(others + [period], span) - aligned_moments(others, span)
  claim 0 <= result <= span / period
  claim if others.is_empty() { result == span / period }

  count = span / period
  strides = others.map(other => stride(period, other))
  prove every at in 0..others.size { is_stride(strides[at], period, others[at]) } by {
    stride_is_right(period, others[at])
  }

  proof added_moments(period, others, strides, span)
  count - count_aligned_moments(strides, count)
}

// Counts the moments within the span at which at least one timer ticks, if all start together.
pub fn count_aligned_moments(periods: [Period], span: Nanos) -> Int {
  claim result == aligned_moments(periods, span)

  // A period that's too long to tick, or is a multiple of another, adds nothing. Leaving those out
  // is what keeps this recursion small, and each level of it at least halves the span.
  if periods.has(1) { return span }

  var counted = List<Period>(), total = 0
  for period in periods.filter(period => period <= span).sorted() {
    invariant total == aligned_moments(counted, span)

    if counted.any(shorter => period % shorter == 0) { continue }
    total += count_unshared_ticks(period, counted, span)
    counted.push(period)
  }

  proof covered_adds_nothing(periods, counted, span)
  proof covered_adds_nothing(counted, periods, span)
  total
}

// The longest time that divides all the periods, or 0 if there are none.
fn common_step(periods: [Period]) -> Nanos {
  claim periods.is_empty() or (result > 0 and every period in periods { period % result == 0 })

  var common = 0
  for period in periods { common = common.gcd(period) }

  common
}

// Whether timers that start together may have ticks that share a wakeup without being at the very
// same moment. That's ignored beside a timer so fast that the processor never rests.
fn may_nearly_meet(periods: [Period]) -> Bool {
  common_step(periods) <= same_moment and periods.all(period => period > same_moment)
}

// Lists a timer's ticks that come up to `length` after `start`, by how long after it they come.
fn Schedule.add_ticks(self, edit ticks: List<u32>, start: Nanos, length: u32) {
  claim every at: u32 {
    ticks.has(at) == ((old ticks).has(at) or (1 <= at <= length and ticks_at(self, start + at)))
  }

  var next = @period - (start - @phase).floor_mod(@period)
  if next > length { return }
  loop {
    invariant 1 <= next <= length and ticks_at(self, start + next)

    ticks.push(u32(next))
    if @period > length - next { return }
    next += @period
  }
}

// The same for all the timers, in order.
fn ticks_after(schedules: [Schedule], start: Nanos, length: u32) -> List<u32> {
  claim every at: u32 {
    result.has(at) == (1 <= at <= length and has_tick_at(schedules, start + at))
  }

  claim every later in 0..result.size {
    every earlier in 0..later { result[earlier] <= result[later] }
  }

  var ticks = List<u32>()
  for done, schedule in schedules {
    invariant every at: u32 {
      ticks.has(at) == (1 <= at <= length and has_tick_at(schedules[..done], start + at))
    }

    schedule.add_ticks(edit ticks, start, length)
  }

  numbers.sort_u32s(edit ticks)
  ticks
}

// Goes through the ticks in order, so it takes time in proportion to their number.
fn count_phased_wakeups(schedules: [Schedule], span: Nanos) -> Int {
  claim result == phased_wakeup_times(schedules, span).size

  var count = 0, awake_until = 0, start = 0
  while start < span {
    // The count is right up to the start of each batch.
    invariant 0 <= start <= span and is_counted(schedules, start, count, awake_until)

    length = u32(min(batch, span - start))
    ticks = ticks_after(schedules, start, length)
    spec var done = 0
    for index, at in ticks {
      // The count is right up to the last tick that was taken.
      invariant done == if index == 0 { 0 } else { Int(ticks[index - 1]) }
      invariant 0 <= done <= length and is_counted(schedules, start + done, count, awake_until)

      proof if at > done { no_wakeup_between(schedules, ticks, start, done, at - 1) }
      spec done = Int(at)
      if start + at > awake_until {
        count += 1
        awake_until = start + at + same_moment
      }
    }

    proof no_wakeup_between(schedules, ticks, start, done, length)
    start += length
  }

  count
}

// Counts the processor's wakeups within the span, if all the timers start together.
pub fn count_aligned_wakeups(periods: [Period], span: Nanos) -> Int {
  claim result == aligned_wakeups(periods, span)
  claim result <= aligned_moments(periods, span)
  claim if are_whole_ms(periods) or not may_nearly_meet(periods) {
    result == aligned_moments(periods, span)
  }

  proof at_most_a_wakeup_each(periods, span)
  proof if are_whole_ms(periods) { a_wakeup_each(periods, 1_000_000, span) }
  if not may_nearly_meet(periods) {
    proof if common_step(periods) > 50_000 { a_wakeup_each(periods, common_step(periods), span) }
    return count_aligned_moments(periods, span)
  }

  // A period that's a multiple of another adds nothing but time.
  var beats = List<Period>()
  for period in periods.sorted() {
    if not beats.any(beat => period % beat == 0) { beats.push(period) }
  }

  proof same_wakeups(periods, beats, span)
  schedules = beats.map(period => Schedule { period })
  proof started_together(beats, schedules, span)
  count_phased_wakeups(schedules, span)
}

// Counts the ticks that a timer shares with none of the others, which are each in step with it.
// Two of them that are out of step with each other share different ticks. Past `max_staggered`
// that's ignored, and the count may be too high.
fn estimate_unshared_ticks(period: Period, others: [Schedule], span: Nanos) -> Int {
  claim 0 <= result <= span / period
  claim if others.is_empty() { result == span / period }
  claim if are_in_step(others) {
    result == count_unshared_ticks(period, others.map(other => other.period), span)
  }

  if others.size > max_staggered
      or others.all(one => others.all(other => one.is_in_step_with(other))) {
    return count_unshared_ticks(period, others.map(other => other.period), span)
  }

  // Of the ticks that the rest leave, take away those that the last one shares.
  last = others[others.size - 1]
  rest = others[..others.size - 1]
  left = estimate_unshared_ticks(period, rest, span)
  step = stride(period, last.period)
  if step > span / period { return left }
  shared =
    estimate_unshared_ticks(period * step, rest.filter(other => last.is_in_step_with(other)), span)

  // Ticks that only nearly meet can be taken away twice.
  max(left - shared, 0)
}

pub spec fn are_in_step(schedules: [Schedule]) -> Bool {
  every one in schedules {
    every other in schedules { one.is_in_step_with(other) }
  }
}

// Whether timers are all in step, and stay so.
pub spec fn keep_in_step(schedules: [Schedule]) -> Bool {
  are_in_step(schedules) and every one in schedules {
    every other in schedules { not drift.drifts(one.period, other.period) }
  }
}

// The same as `aligned_moments`, for the periods of these timers.
pub spec fn aligned_moments_of(schedules: [Schedule], span: Int) -> Int {
  aligned_moments(schedules.map(schedule => schedule.period), span)
}

// Whether the leaders are some of the timers, and each timer's period is a multiple of a leader's.
pub spec fn are_leaders_of(leaders: [Schedule], schedules: [Schedule]) -> Bool {
  leaders.all(leader => schedules.has(leader))
    and every schedule in schedules { leaders.any(leader => schedule.period % leader.period == 0) }
}

// Estimates how many wakeups a timer adds, within the span, to those that the others cause.
pub fn Schedule.estimate_wakeups_added_to(self, others: [Schedule], span: Nanos) -> Int {
  claim 0 <= result <= span / @period
  claim if not others.any(other => @is_in_step_with(other)) { result == span / @period }
  claim if keep_in_step(others + [self]) {
    result == aligned_moments_of(others + [self], span) - aligned_moments_of(others, span)
  }

  in_step = others.filter(other => @is_in_step_with(other))
  steady = in_step.filter(other => not drift.drifts(@period, other.period))
  if steady.size == in_step.size { return estimate_unshared_ticks(@period, steady, span) }

  // Count a part of the span at a time, in which no timer meets this one or parts from it.
  count = span / @period
  stretches = in_step.filter_map(other => drift.stretch(self, other, count))
  var total = 0, done = 0
  for end in (stretches.flat_map(each => [each.from, each.until]) + [count]).sorted() {
    if end <= done { continue }
    shared = stretches.filter(each => each.from <= done < each.until).map(each => each.shared)
    total += estimate_unshared_ticks(@period, copy steady + shared, (end - done) * @period)
    done = end
  }

  total
}

// Estimates the wakeups that timers cause with the phases that they have. It's only for use beside
// a timer so fast that the processor never rests, whose ticks are too many to go through.
fn estimate_phased_wakeups(schedules: [Schedule], span: Nanos) -> Int {
  claim result <= schedules.sum(each => span / each.period)
  claim if keep_in_step(schedules) { result == aligned_moments_of(schedules, span) }

  // A timer that follows another has no wakeups for later ones to share, so it's left out.
  sorted = schedules.sorted_by(schedule => (schedule.period, schedule.phase))
  var leaders = List<Schedule>(), total = 0
  for at, schedule in sorted {
    invariant total <= sorted[..at].sum(each => span / each.period)
    invariant are_leaders_of(leaders, sorted[..at])
    invariant if keep_in_step(schedules) { total == aligned_moments_of(leaders, span) }

    if leaders.any(leader => schedule.follows(leader)) { continue }
    prove if keep_in_step(schedules) { keep_in_step(leaders + [schedule]) }
    total += schedule.estimate_wakeups_added_to(leaders, span)
    leaders.push(schedule)
  }

  proof leaders_have_every_tick(leaders, schedules, span)
  total
}

// The wakeups that timers cause with the phases that they have, and if they all start together.
pub data Wakeups { now: Int, together: Int }

// The phased count is only an estimate beside a timer of 50 microseconds or less.
pub fn phased_and_aligned_wakeups(schedules: [Schedule], span: Nanos) -> Wakeups {
  claim result.together == aligned_wakeups(schedules.map(each => each.period), span)
  claim if are_whole_ms(schedules.map(each => each.period)) {
    result.together == aligned_moments_of(schedules, span)
  }

  claim result.together <= result.now

  // The count for now is that of every tick, or else that for starting together, if that's more or
  // is within both 1% and a tick for each timer.
  claim if schedules.all(each => each.period > 50_000) {
    count = phased_wakeup_times(schedules, span).size
    gain = count - result.together
    result.now
      == if gain <= schedules.size and gain * 100 <= count { result.together } else { count }
  } else {
    result.now <= schedules.sum(each => span / each.period)
      and if keep_in_step(schedules) { result.now == result.together }
  }

  together = count_aligned_wakeups(schedules.map(schedule => schedule.period), span)
  if schedules.any(schedule => schedule.period <= same_moment) {
    proof at_most_all_ticks(schedules, span)
    return Wakeups { now: max(estimate_phased_wakeups(schedules, span), together), together }
  }

  // A timer may tick once more or less, depending on where the span begins, and that's no saving.
  // The count may also be lower than `together`, if timers that drift stay close for longer.
  count = count_phased_wakeups(schedules, span)
  is_saving = count - together > min(schedules.size, count / 100)
  Wakeups { now: if is_saving { count } else { together }, together }
}

pub fn period_text(period: Period) -> Text {
  "{Millis.units(period).text().without_trailing_zeros()}ms"
}
