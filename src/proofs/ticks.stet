// Why the counts in ticks.stet equal a count of every moment.
part of ticks

proof fn product_divides(factor: Int, divisor: Int) {
  require factor >= 0, divisor >= 1
  claim factor * divisor % divisor == 0 and factor * divisor / divisor == factor

  index_splits(factor, 0, divisor)
}

proof fn multiple_of_multiple(n: Int, middle: Int, divisor: Int) {
  require n >= 0, middle >= 1, divisor >= 1, n % middle == 0, middle % divisor == 0
  claim n % divisor == 0

  prove n == n / middle * middle
  prove middle == middle / divisor * divisor
  prove n == n / middle * (middle / divisor) * divisor

  product_divides(n / middle * (middle / divisor), divisor)
}

spec fn euclid(a: Int, b: Int) -> Int {
  decreases b

  if a < 0 or b <= 0 { a } else { euclid(b, a % b) }
}

proof fn euclid_divides(a: Int, b: Int) {
  require a >= 1, b >= 0
  decreases b
  claim 1 <= euclid(a, b) <= a and a % euclid(a, b) == 0 and b % euclid(a, b) == 0

  if b > 0 {
    euclid_divides(b, a % b)
    d = euclid(a, b)
    prove b == b / d * d
    prove a % b == a % b / d * d
    prove a == a / b * b + a % b
    prove a == (a / b * (b / d) + a % b / d) * d
    product_divides(a / b * (b / d) + a % b / d, d)
  }
}

// What divides both k * a and k * b divides each remainder on the way to their common divisor.
proof fn euclid_keeps_divisors(a: Int, b: Int, k: Int, divisor: Int) {
  require a >= 0, b >= 0, k >= 0, divisor >= 1, k * a % divisor == 0, k * b % divisor == 0
  decreases b
  claim k * euclid(a, b) % divisor == 0

  if b > 0 {
    x = k * a / divisor
    y = k * b / divisor
    prove k * a == x * divisor and k * b == y * divisor
    prove a % b == a - a / b * b
    prove k * (a % b) == k * a - a / b * (k * b)
    prove k * (a % b) == (x - a / b * y) * divisor
    division_is_unique(k * (a % b), divisor, x - a / b * y, 0)
    euclid_keeps_divisors(b, a % b, k, divisor)
  }
}

spec fn is_stride(stride: Int, period: Int, other: Int) -> Bool {
  opaque
  stride >= 1
    and other >= 1
    and every tick: Nanos { (tick * period % other == 0) == (tick % stride == 0) }
}

proof fn shared_tick(period: Period, other: Period, tick: Nanos) {
  claim (tick * period % other == 0) == (tick % stride(period, other) == 0)

  common = other.gcd(period)
  step = stride(period, other)
  prove other == step * common
  prove period == period / common * common
  if tick % step == 0 {
    prove tick == tick / step * step
    prove tick * period == tick / step * (period / common) * other
    product_divides(tick / step * (period / common), other)
  } else if tick * period % other == 0 {
    least = euclid(period, other)
    euclid_divides(period, other)
    product_divides(tick, other)
    euclid_keeps_divisors(period, other, tick, other)
    prove common % least == 0
    prove common == common / least * least
    prove tick * least == tick * least / other * other
    times = tick * least / other * (common / least)
    prove tick * common == times * other
    prove tick * common == times * step * common
    prove tick == times * step
    product_divides(times, step)
  }
}

proof fn stride_is_right(period: Period, other: Period) {
  claim is_stride(stride(period, other), period, other)

  prove every tick: Nanos {
    (tick * period % other == 0) == (tick % stride(period, other) == 0)
  } by {
    shared_tick(period, other, tick)
  }
}

proof fn one_more_moment(periods: [Period], span: Int) {
  require span >= 1
  claim moments_with_a_tick(periods, span)
    == moments_with_a_tick(periods, span - 1) + Int(any_ticks_at(periods, span))
}

proof fn added_moments(period: Period, others: [Period], strides: [Period], span: Nanos) {
  require strides.size == others.size
  require every at in 0..others.size { is_stride(strides[at], period, others[at]) }
  decreases span
  claim moments_with_a_tick(others + [period], span) - moments_with_a_tick(others, span)
    == span / period - moments_with_a_tick(strides, span / period)

  if span > 0 {
    added_moments(period, others, strides, span - 1)
    one_more_moment(others + [period], span)
    one_more_moment(others, span)
    tick = span / period
    if span % period == 0 {
      division_is_unique(span - 1, period, tick - 1, period - 1)
      one_more_moment(strides, tick)
      prove span == tick * period
      prove every at in 0..others.size { (span % others[at] == 0) == (tick % strides[at] == 0) }
      prove any_ticks_at(others, span) == any_ticks_at(strides, tick)
      prove any_ticks_at(others + [period], span)
    } else {
      division_is_unique(span - 1, period, tick, span % period - 1)
      prove any_ticks_at(others + [period], span) == any_ticks_at(others, span)
    }
  }
}

proof fn every_moment(periods: [Period], span: Nanos) {
  require periods.has(1)
  claim moments_with_a_tick(periods, span) == span
}

// Timers add no wakeups to others, if each one that ticks within the span is on a beat of theirs.
proof fn covered_adds_nothing(periods: [Period], beats: [Period], span: Nanos) {
  require every period in periods { period > span or any_ticks_at(beats, period) }
  decreases span
  claim moments_with_a_tick(periods, span) <= moments_with_a_tick(beats, span)

  if span > 0 {
    covered_adds_nothing(periods, beats, span - 1)
    one_more_moment(periods, span)
    one_more_moment(beats, span)
    if periods.first_where(period => span % period == 0) is some(period) {
      prove period <= span
      if beats.first_where(beat => period % beat == 0) is some(beat) {
        multiple_of_multiple(span, period, beat)
      }
    }
  }
}

proof fn at_most_all_ticks(schedules: [Schedule], span: Nanos) {
  decreases schedules.size
  claim moments_together(schedules, span) <= schedules.sum(each => span / each.period)

  if schedules.last() is some(last) {
    rest = schedules[..schedules.size - 1]
    at_most_all_ticks(rest, span)
    adds_at_most_its_ticks(last.period, rest.map(each => each.period), span)
    prove schedules.map(each => each.period) == rest.map(each => each.period) + [last.period]
  }
}

proof fn adds_at_most_its_ticks(period: Period, others: [Period], span: Nanos) {
  decreases span
  claim moments_with_a_tick(others + [period], span)
    <= moments_with_a_tick(others, span) + span / period

  if span > 0 {
    adds_at_most_its_ticks(period, others, span - 1)
    one_more_moment(others + [period], span)
    one_more_moment(others, span)
    if span % period == 0 {
      division_is_unique(span - 1, period, span / period - 1, period - 1)
    } else {
      division_is_unique(span - 1, period, span / period, span % period - 1)
    }
  }
}
