// The arithmetic of periodic timers. Times are in nanoseconds, as the kernel keeps them.

pub type Nanos = Int where it >= 0
pub type Period = Int where it >= 1

// A number of milliseconds, whose smallest unit is a nanosecond.
pub type Millis = Decimal(6)

pub const millisecond = 1_000_000
pub const hour = 3_600_000_000_000

// Ticks that are this close are handled in one wakeup. It's the slack that Linux gives a sleep.
const same_moment = 50_000

// When a timer ticks: at `phase` on the monotonic clock, and every `period` from then on. The phase
// was measured, and may be off by `blur` either way.
pub data Schedule { period: Period, phase: Nanos = 0, blur: Nanos = 0 }

// Whether two timers ever tick at the same moment, as they do if they were started together.
pub fn Schedule.is_in_step_with(self, other: Schedule) -> Bool {
  // The gaps between their ticks differ by multiples of this.
  step = @period.gcd(other.period)
  gap = (@phase - other.phase).floor_mod(step)
  min(gap, step - gap) <= i128(same_moment) + @blur + other.blur
}

// Counts the moments in 1..=span that are a multiple of `period`, and of none of the `others`.
pub fn unshared_ticks(period: Period, others: [Period], span: Nanos) -> Int {
  // Tick number k is shared with another period if k is a multiple of that period's stride.
  count = span / period
  strides = others.map(other => Period(other / other.gcd(period)))
  count - wakeups_together(strides, count)
}

// Counts the moments within the span at which at least one timer ticks, if all start together.
pub fn wakeups_together(periods: [Period], span: Nanos) -> Int {
  // A period that's too long to tick, or is a multiple of another, adds nothing. Leaving those out
  // is what keeps this recursion small, and each level of it at least halves the span.
  if periods.has(1) { return span }
  var counted = List<Period>(), total = 0
  for period in periods.filter(period => period <= span).sorted() {
    if counted.any(shorter => period % shorter == 0) { continue }
    total += unshared_ticks(period, counted, span)
    counted.push(period)
  }

  total
}

// Estimates how many wakeups a timer adds, within the span, to those that the others cause.
pub fn Schedule.wakeups_added_to(self, others: [Schedule], span: Nanos) -> Int {
  in_step = others.filter(other => @is_in_step_with(other)).map(other => other.period)
  unshared_ticks(@period, in_step, span)
}

// Estimates the wakeups that timers cause within the span, with the phases that they have.
pub fn wakeups(schedules: [Schedule], span: Nanos) -> Int {
  sorted = schedules.sorted_by(schedule => schedule.period)
  var total = 0
  for at, schedule in sorted { total += schedule.wakeups_added_to(sorted[..at], span) }
  total
}

pub fn period_text(period: Period) -> Text {
  "{Millis.units(period).text().without_trailing_zeros()}ms"
}
