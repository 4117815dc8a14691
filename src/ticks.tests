fn schedule(period_us: Int, phase_us: Int, blur_us: Int = 0) -> Schedule {
  Schedule { period: period_us * 1000, phase: phase_us * 1000, blur: blur_us * 1000 }
}

test "timers are in step if any of their ticks meet" {
  expect schedule(20_000, 3000).is_in_step_with(schedule(30_000, 13_000))
  expect not schedule(20_000, 3000).is_in_step_with(schedule(30_000, 8000))
  expect schedule(20_000, 19_990).is_in_step_with(schedule(20_000, 10))
  expect not schedule(20_000, 0).is_in_step_with(schedule(20_000, 60))
  expect schedule(20_000, 0).is_in_step_with(schedule(20_000, 60, blur_us: 10))
}

test "being in step goes both ways" (a: Schedule, b: Schedule) {
  expect a.is_in_step_with(b) == b.is_in_step_with(a)
}

expect period_text(100_000_000) == "100ms"
expect period_text(16_666_667) == "16.666667ms"

type SmallPeriod = Int where 1 <= it <= 40
type SmallSpan = Int where 0 <= it <= 2000

test "aligned moments are those at which any timer ticks" (
  periods: List<SmallPeriod>,
  span: SmallSpan,
) {
  var moments = 0
  for moment in 1..=span {
    if periods.any(period => moment % period == 0) { moments += 1 }
  }

  expect count_aligned_moments(periods.map(period => Period(period)), span) == moments
}

test "a wakeup handles the ticks of 50 microseconds, and no more" {
  expect count_aligned_wakeups([1_000_000, 1_050_000], 1_500_000) == 1
  expect count_aligned_wakeups([1_000_000, 1_050_001], 1_500_000) == 2
  expect count_aligned_wakeups([1_000_000, 1_040_000, 1_080_000], 1_500_000) == 2
}

// These are in units of 10 microseconds, so that ticks often nearly meet.
type NearPeriod = Int where 6 <= it <= 60

test "aligned wakeups are the ticks that find the processor at rest" (
  periods: List<NearPeriod>,
  span: SmallSpan,
) {
  var count = 0, woke = -100
  for moment in 1..=span {
    if moment - woke > 5 and periods.any(period => moment % period == 0) {
      count += 1
      woke = moment
    }
  }

  in_nanos = periods.map(period => Period(period * 10_000))
  expect count_aligned_wakeups(in_nanos, span * 10_000) == count
}

test "only timers that are in step share wakeups" {
  second = 1_000_000_000
  expect phased_and_aligned_wakeups([schedule(20_000, 0), schedule(10_000, 0)], second).now == 100
  expect phased_and_aligned_wakeups([schedule(20_000, 3000), schedule(10_000, 0)], second).now
    == 150
  expect phased_and_aligned_wakeups([schedule(20_000, 5000), schedule(50_000, 15_000)], second).now
    == 60
  expect phased_and_aligned_wakeups([], second).now == 0
}

test "starting timers together never adds wakeups" (timers: List<(SmallPeriod, SmallSpan)>) {
  schedules = timers.map(((period_ms, phase_us)) => schedule(period_ms * 1000, phase_us * 20))
  minute = hour / 60
  together = count_aligned_moments(schedules.map(each => each.period), minute)
  all_ticks = schedules.sum(each => minute.ceil_div(each.period))
  expect together <= phased_and_aligned_wakeups(schedules, minute).now <= all_ticks
  expect phased_and_aligned_wakeups(
    schedules.map(each => Schedule { period: each.period }),
    minute,
  ).now == together
}

test "a tick is shared whichever of two staggered timers it meets" {
  // Each tick of the last timer meets one of the first two, which never meet each other.
  staggered = [schedule(20_000, 0), schedule(20_000, 10_000), schedule(30_000, 0)]
  expect phased_and_aligned_wakeups(staggered, hour).now == 100 * 3600
}

// Any of these periods divides the cycle, so the count doesn't depend on where the cycle starts.
const cycle_ms = 720
const cycle_periods = [2, 3, 4, 5, 6, 8, 9, 10, 12, 15, 16, 18, 20, 24, 30, 36]

type PeriodIndex = Int where 0 <= it < cycle_periods.size
type Phased = (PeriodIndex, u8)

fn schedules_in_cycle(timers: [Phased]) -> List<Schedule> {
  timers.map(((index, phase)) => schedule(cycle_periods[index] * 1000, Int(phase) * 1000))
}

fn moments_in_cycle(timers: [Phased]) -> Int {
  var moments = 0
  for moment in 0..cycle_ms {
    if timers.any(((index, phase)) => (moment - phase) % cycle_periods[index] == 0) { moments += 1 }
  }

  moments
}

test "wakeups are the moments at which any timer ticks, whatever its phase" (timers: List<Phased>) {
  estimate =
    phased_and_aligned_wakeups(schedules_in_cycle(timers), 100 * cycle_ms * millisecond).now
  moments = moments_in_cycle(timers)
  expect estimate == 100 * moments

  // Rule 5 in NOTES.md relies on this, and here no estimate is involved.
  expect moments_in_cycle(timers.map(((index, _)) => (index, u8(0)))) <= moments
}

test "any number of staggered timers is counted exactly" {
  // The 21 ms timer meets each 20 ms timer once in 20 ticks.
  count = each(1..=20)
  staggered = List.filled_by(count, at => schedule(20_000, at * 1000)) + [schedule(21_000, 0)]
  expect phased_and_aligned_wakeups(staggered, 420 * millisecond).now == count * 21 + 20 - count
}

test "where the hour begins gives no saving to timers that are in step" (phase_us: u16) {
  found = phased_and_aligned_wakeups([schedule(37_000, phase_us), schedule(20_000, phase_us)], hour)
  expect found.now == found.together
}

test "beside a timer of 50 microseconds, the count for now is only estimated" {
  expect phased_and_aligned_wakeups([schedule(50, 0), schedule(1000, 20)], hour).now
    == 20_000 * 3600
}

type LateMicros = Int where 0 <= it <= 400

test "a wakeup handles 50 microseconds of a run of ticks, in whatever order the timers come" (
  late_us: List<LateMicros>,
) {
  var count = 0, woke = -100
  for moment in late_us.sorted() {
    if moment - woke > 50 {
      count += 1
      woke = moment
    }
  }

  // The run starts a millisecond in, so that the ends of the hour don't cut it in two.
  expect phased_and_aligned_wakeups(late_us.map(late => schedule(100_000, 1000 + late)), hour).now
    == count * 36_000
}

const hz_30 = 33_333_333
const hz_60 = 16_666_667

test "timers that are running share ticks from when they meet until they part" {
  // The 30 Hz timer gains a microsecond on the other in 100 seconds.
  (late_us, seconds_shared) = each((0, 3600), (-30, 2000), (-51, 0), (60, 2600), (7000, 0))
  slow = schedule(100_000, 10_000)
  fast = Schedule { period: hz_30, phase: (10_000 + late_us) * 1000 }
  expect slow.estimate_wakeups_added_to([fast], hour) == (3600 - seconds_shared) * 10
}

test "a timer that shares ticks with two that drift has each tick taken away once" {
  // The 100 ms timer parts from 60 Hz after 2,500 seconds. Half its ticks meet one of 200 ms.
  others = [Schedule { period: hz_60 }, schedule(200_000, 100_000)]
  expect schedule(100_000, 0).estimate_wakeups_added_to(others, hour) == 1100 * 5

  // The 250 ms timer's even ticks meet the first of these, and its odd ticks the second.
  halves = [Schedule { period: hz_30 }, Schedule { period: hz_30, phase: hz_60 }]
  expect schedule(250_000, 0).estimate_wakeups_added_to(halves, hour) == 0
}

// Each of these is a whole number of ticks at 600 Hz, give or take the rounding.
const robot_periods = [
  hz_60,
  hz_30,
  41_666_667,
  66_666_667,
  20_000_000,
  50_000_000,
  100_000_000,
  250_000_000,
]

type RobotPeriod = Int where 0 <= it < robot_periods.size
type EarlyMicros = Int where 0 <= it <= 100

test "the count for now is within 1% of a count of every tick, for two timers with any phases" (
  timers: [(RobotPeriod, u8, EarlyMicros); 2],
) {
  set_time_limit(120s)
  schedules = timers.map(((index, late_steps, early_us)) => Schedule {
    period: robot_periods[index],
    phase: (Int(late_steps) + 1) * 5_000_000 / 3 - early_us * 1000,
  })

  (one, other) = (schedules[0], schedules[1])
  var count = hour / one.period
  for tick in 0..hour / other.period {
    gap = (other.phase + tick * other.period - one.phase).floor_mod(one.period)
    if min(gap, one.period - gap) > 50_000 { count += 1 }
  }

  found = phased_and_aligned_wakeups(schedules, hour)
  expect (found.now - max(count, found.together)).abs() <= count / 100
}

// Counts wakeups from a list of every tick in the span.
fn wakeups_of_every_tick(schedules: [Schedule], span: Int) -> Int {
  var moments = List<Int>()
  for each in schedules {
    var moment = each.phase % each.period
    while moment <= span {
      if moment > 0 { moments.push(moment) }
      moment += each.period
    }
  }

  var count = 0, woke = -50_001
  for moment in moments.sorted() {
    if moment - woke > 50_000 {
      count += 1
      woke = moment
    }
  }

  count
}

// Timers with one period, that were started at even steps of microseconds or of milliseconds.
data Bank { period: BankPeriod, size: BankSize, first_us: u16, step: u8, is_close: Bool, blur: u16 }

type BankPeriod = rate(RobotPeriod) | whole_ms(SmallPeriod) | other(OddPeriod)
type OddPeriod = Int where 1_000_000 <= it <= 30_000_000_000
type BankSize = Int where 1 <= it <= 20
type Banks = List<Bank> where it.size <= 5

fn Bank.schedules(self) -> List<Schedule> {
  period = match @period {
    :rate(index) => robot_periods[index]
    :whole_ms(ms) => ms * millisecond
    :other(nanos) => nanos
  }

  step = Int(@step) * if @is_close { 1000 } else { millisecond }
  List.filled_by(@size, at => Schedule {
    period,
    phase: Int(@first_us) * 1000 + at * step,
    blur: @blur,
  })
}

test "the count for now is within 1% of a count of every tick, for any timers and phases" (
  banks: Banks,
) {
  span = 10_000 * millisecond
  schedules = banks.flat_map(bank => bank.schedules())
  found = phased_and_aligned_wakeups(schedules, span)
  count = max(wakeups_of_every_tick(schedules, span), found.together)
  expect (found.now - count).abs() <= count / 100
}
