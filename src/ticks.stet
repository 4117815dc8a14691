// The arithmetic of periodic timers. Times are in nanoseconds, as the kernel keeps them.

pub type Nanos = Int where it >= 0
pub type Period = Int where it >= 1

// A number of milliseconds, whose smallest unit is a nanosecond.
pub type Millis = Decimal(6)

// Ticks that are this close are handled in one wakeup. It's the slack that Linux gives a sleep.
const same_moment = 50_000

// When a timer ticks: at `phase` on the monotonic clock, and every `period` from then on. The phase
// was measured, and may be off by `blur` either way.
pub data Schedule { period: Period, phase: Nanos = 0, blur: Nanos = 0 }

// Whether two timers ever tick at the same moment, as they do if they were started together.
pub fn Schedule.is_in_step_with(self, other: Schedule) -> Bool {
  // The gaps between their ticks differ by multiples of this.
  step = @period.gcd(other.period)
  gap = (@phase - other.phase).floor_mod(step)
  min(gap, step - gap) <= i128(same_moment) + @blur + other.blur
}

pub fn period_text(period: Period) -> Text {
  "{Millis.units(period).text().without_trailing_zeros()}ms"
}
