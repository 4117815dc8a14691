// The arithmetic of periodic timers. Times are in nanoseconds, as the kernel keeps them.
part proofs/ticks

pub type Nanos = Int where it >= 0
pub type Period = Int where it >= 1

// A number of milliseconds, whose smallest unit is a nanosecond.
pub type Millis = Decimal(6)

pub const millisecond = 1_000_000
pub const hour = 3_600_000_000_000

// Ticks that are this close are handled in one wakeup. It's the slack that Linux gives a sleep.
const same_moment = 50_000

// When a timer ticks: at `phase` on the monotonic clock, and every `period` from then on. The phase
// was measured, and may be off by `blur` either way.
pub data Schedule { period: Period, phase: Nanos = 0, blur: Nanos = 0 }

// Whether two timers ever tick at the same moment, as they do if they were started together.
pub fn Schedule.is_in_step_with(self, other: Schedule) -> Bool {
  // The gaps between their ticks differ by multiples of this.
  step = @period.gcd(other.period)
  gap = (@phase - other.phase).floor_mod(step)
  min(gap, step - gap) <= i128(same_moment) + @blur + other.blur
}

// Whether a timer ticks at this moment, if they all started at 0.
pub spec fn any_ticks_at(periods: [Period], moment: Int) -> Bool {
  periods.any(period => moment % period == 0)
}

// The wakeups that timers cause if they start together, found by looking at each moment in
// 1..=span.
pub spec fn moments_with_a_tick(periods: [Period], span: Int) -> Int {
  range_list(1, span + 1).count(moment => any_ticks_at(periods, moment))
}

// Tick number k of a timer is shared with the other period if k is a multiple of this.
fn stride(period: Period, other: Period) -> Period { Period(other / other.gcd(period)) }

// Counts the moments in 1..=span that are a multiple of `period`, and of none of the `others`.
pub fn unshared_ticks(period: Period, others: [Period], span: Nanos) -> Int {
  claim result == moments_with_a_tick(others + [period], span) - moments_with_a_tick(others, span)
  claim 0 <= result <= span / period

  count = span / period
  strides = others.map(other => stride(period, other))
  prove every at in 0..others.size { is_stride(strides[at], period, others[at]) } by {
    stride_is_right(period, others[at])
  }

  proof added_moments(period, others, strides, span)
  count - wakeups_together(strides, count)
}

// Counts the moments within the span at which at least one timer ticks, if all start together.
pub fn wakeups_together(periods: [Period], span: Nanos) -> Int {
  claim result == moments_with_a_tick(periods, span)

  // A period that's too long to tick, or is a multiple of another, adds nothing. Leaving those out
  // is what keeps this recursion small, and each level of it at least halves the span.
  if periods.has(1) {
    proof every_moment(periods, span)
    return span
  }

  var counted = List<Period>(), total = 0
  ticking = periods.filter(period => period <= span).sorted()
  for at, period in ticking {
    invariant total == moments_with_a_tick(counted, span)
    invariant every each in counted { periods.has(each) }
    invariant every each in ticking[..at] { any_ticks_at(counted, each) }

    if counted.any(shorter => period % shorter == 0) { continue }
    total += unshared_ticks(period, counted, span)
    counted.push(period)
  }

  proof covered_adds_nothing(periods, counted, span)
  proof covered_adds_nothing(counted, periods, span)
  total
}

// Estimates how many wakeups a timer adds, within the span, to those that the others cause.
pub fn Schedule.wakeups_added_to(self, others: [Schedule], span: Nanos) -> Int {
  in_step = others.filter(other => @is_in_step_with(other)).map(other => other.period)
  unshared_ticks(@period, in_step, span)
}

// Estimates the wakeups that timers cause within the span, with the phases that they have.
pub fn wakeups(schedules: [Schedule], span: Nanos) -> Int {
  sorted = schedules.sorted_by(schedule => schedule.period)
  var total = 0
  for at, schedule in sorted { total += schedule.wakeups_added_to(sorted[..at], span) }
  total
}

pub fn period_text(period: Period) -> Text {
  "{Millis.units(period).text().without_trailing_zeros()}ms"
}
