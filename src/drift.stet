// Timers whose periods nearly divide, such as 33.333333 ms and 100 ms. Their ticks meet again and
// again, a little further apart each time, until the timers part.
import ./ticks { Nanos, Period, Schedule, hour, millisecond, same_moment }

// Timers that part sooner than this only drift past each other.
const minute = 60_000_000_000

// So do those that share under one in this many of the slower one's ticks.
const max_cycle_ticks = 100

// `ticks` periods of one timer are longer than `other_ticks` periods of another by `drift`.
pub data Cycle { ticks: Int, other_ticks: Int, drift: Int }

// The cycle in which two timers meet, and the best shorter one. That one takes the first timer's
// ticks the smallest step along the second's period.
pub data Cycles { meeting: Cycle, step: Cycle }

// Finds the shortest cycle in which timers that start together meet for this long. It's none if
// there's none, or if they meet exactly.
pub fn cycles(period: Period, other: Period, lasting: Nanos) -> Cycles? {
  // Nothing drifts among whole milliseconds.
  claim if period % 1_000_000 == 0 and other % 1_000_000 == 0 { result is none }

  claim if result is some(Cycles { meeting, .. }) {
    meeting.ticks >= 1
      and meeting.drift == meeting.ticks * period - meeting.other_ticks * other
      and meeting.drift != 0
      and -50_000 <= meeting.drift <= 50_000
  }

  if period % millisecond == 0 and other % millisecond == 0 { return none }

  // Each round of Euclid's algorithm gives the next cycle that drifts less than all shorter ones.
  var step = Cycle { ticks: 0, other_ticks: 1, drift: -other }
  var meeting = Cycle { ticks: 1, other_ticks: 0, drift: period }
  loop {
    invariant every each in [step, meeting] {
      each.ticks >= 0 and each.drift == each.ticks * period - each.other_ticks * other
    }

    invariant (step.drift < 0 < meeting.drift) or (meeting.drift < 0 < step.drift)

    times = -(step.drift / meeting.drift)
    next = Cycle {
      ticks: step.ticks + times * meeting.ticks,
      other_ticks: step.other_ticks + times * meeting.other_ticks,
      drift: step.drift + times * meeting.drift,
    }

    step = meeting
    meeting = next
    if meeting.drift == 0 or min(meeting.ticks, meeting.other_ticks) > max_cycle_ticks {
      return none
    }

    if meeting.ticks > hour / period or meeting.other_ticks > hour / other { return none }
    if meeting.ticks == 0 or meeting.other_ticks == 0 { continue }
    if meeting.drift.abs() <= same_moment / max(lasting / (meeting.ticks * period), 1) {
      return Cycles { meeting, step }
    }
  }
}

pub fn drifts(period: Period, other: Period) -> Bool { cycles(period, other, minute) is not none }

// A timer shares the ticks on this schedule with another, after its tick number `from`, and up to
// number `until`.
pub data Stretch { shared: Schedule, from: Nanos, until: Nanos }

// When, in its first `count` ticks, a timer shares ticks with another that it drifts against. Only
// the ticks that are nearest each other now are followed. It's none if the timers don't drift.
pub fn stretch(timer: Schedule, other: Schedule, count: Nanos) -> Stretch? {
  claim (result is none) == not drifts(timer.period, other.period)
  claim if result is some(found) { found.from <= count and found.until <= count }

  Cycles { meeting, step } = try cycles(timer.period, other.period, minute)

  // Times are multiplied by the cycle's ticks here, so that a step is one period of the other
  // timer, and each tick adds the cycle's drift to the gap.
  start = timer.phase % timer.period
  offset = i128((start - other.phase).floor_mod(other.period)) * meeting.ticks
  steps = Int((offset + other.period / 2) / other.period)
  gap = (offset - i128(steps) * other.period) * meeting.drift.sign()
  reach = (i128(same_moment) + timer.blur + other.blur) * meeting.ticks

  nearest = (-steps * step.drift.sign() * step.ticks).floor_mod(meeting.ticks)
  Stretch {
    shared: Schedule {
      period: timer.period * meeting.ticks,
      phase: start + nearest * timer.period,
      blur: timer.blur,
    },
    from: Int(((-reach - gap) / meeting.drift.abs()).clamp(0, count)),
    until: Int(((reach - gap) / meeting.drift.abs()).clamp(0, count)),
  }
}
