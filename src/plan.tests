import ./threads { Task }
import ./ticks { Schedule }
import ./tolerance_file

// Plans for timers that are each a period in microseconds and a tolerance.
fn plan_for(stated: [(Int, Text)]) -> Plan {
  var timers = List<Timer>(), file = ""
  for fd, (micros, tolerance) in stated {
    schedule = Schedule { period: micros * 1000, phase: fd * 170_000 }
    timers.push(Timer { process: Task { id: 1, name: "robot" }, source: :descriptor(fd), schedule })
    if not tolerance.is_empty() { file.add("robot fd:{fd} {tolerance}\n") }
  }

  propose(Sample { processes: [], timers }, tolerance_file.parse(file))
}

fn new_periods(stated: [(Int, Text)]) -> List<Ms?> {
  plan_for(stated).proposals.map(each => each.new_ms)
}

test "timers move onto a critical timer's beat" {
  stated: List<(Int, Text)> = [
    (20_000, "critical"),
    (37_000, "10%"),
    (95_000, "30ms"),
    (60_000, "50%"),
  ]
  expect new_periods(stated) == [none, 40, 120, none]
  expect plan_for(stated).estimate.proposed == 50 * 3600
}

test "the fastest timer takes less than it may, so that the others can join it" {
  expect new_periods([(9000, "2ms"), (21_000, "1ms"), (29_000, "1ms")]) == [10, 20, 30]
}

test "a timer that can't join a beat shares as many ticks as it can" {
  expect new_periods([(100_000, "critical"), (148_000, "8ms")]) == [none, 150]
  expect new_periods([(109_000, "1ms"), (70_000, "2ms"), (108_000, "2ms")]) == [108, 72, none]
}

test "a timer by itself is slowed down" { expect new_periods([(100_000, "10%")]) == [110] }

test "a period that isn't whole is rounded only within its tolerance" {
  expect new_periods([(16_667, each("", "critical", "0.3ms", "0ms"))]) == [none]
  expect new_periods([(16_667, "0.4ms")]) == [17]
  expect new_periods([(2500, "critical"), (21_000, "5ms")]) == [none, 25]

  // 16 ms is allowed, but it would wake the processor more often.
  expect new_periods([(16_300, "0.4ms")]) == [none]
}

test "a second descriptor doesn't get around a critical timer, or one with no tolerance" {
  expect new_periods([(37_000, each("critical", "")), (37_000, "200%")]) == [none, none]
  expect new_periods([(37_000, "200%"), (20_000, "critical"), (37_000, "critical")])
    == [none, none, none]
}

test "a second descriptor doesn't get around a stricter tolerance" {
  expect new_periods([(100_000, "10%"), (100_000, "200%")]) == [110, 110]
  expect new_periods([(20_000, "critical"), (37_000, "70%"), (37_000, "10%")]) == [none, 40, 40]
}

test "no timers give an empty plan" {
  expect plan_for([])
    == Plan { proposals: [], estimate: Estimate { now: 0, together: 0, proposed: 0 } }
}

test "no period or tolerance is too large or too small" (
  period: Period,
  other: Period,
  slack: ticks.Nanos,
) {
  timers = [period, other].map(each => Timer {
    process: Task { id: 1, name: "a" },
    source: :descriptor(3),
    schedule: Schedule { period: each },
  })

  rule = Rule { line: 1, processes: :any_process, timers: :any_timer, tolerance: :time(slack) }
  estimate = propose(Sample { processes: [], timers }, [rule]).estimate
  expect 0 <= estimate.proposed <= estimate.now
}

type PeriodMs = Int where 6 <= it <= 120
type SlackMs = Int where 0 <= it <= 5

// The moments in an hour at which any of three timers ticks, by inclusion and exclusion.
fn model_wakeups(a: Int, b: Int, c: Int) -> Int {
  hour = 3_600_000
  singles = hour / a + hour / b + hour / c
  singles - hour / lcm(a, b) - hour / lcm(a, c) - hour / lcm(b, c) + hour / lcm(lcm(a, b), c)
}

fn lcm(a: Int, b: Int) -> Int { a * b / a.gcd(b) }

test "a plan is honest about its wakeups, and for three timers is the best of all choices" (
  timers: [(PeriodMs, SlackMs); 3],
) {
  plan = plan_for(timers.map(((ms, slack)) => (ms * 1000, "{slack}ms")))
  periods = List.filled_by(3, at => plan.proposals[at].new_ms else timers[at].0)
  expect plan.estimate.proposed == model_wakeups(periods[0], periods[1], periods[2])
  expect plan.estimate.together == model_wakeups(timers[0].0, timers[1].0, timers[2].0)
  expect plan.estimate.proposed <= plan.estimate.together <= plan.estimate.now

  choices = timers.map(((ms, slack)) => List.filled_by(2 * slack + 1, at => ms - slack + at))
  var best = Int.max_value()
  for a in choices[0] {
    for b in choices[1] {
      for c in choices[2] { best = min(best, model_wakeups(a, b, c)) }
    }
  }

  expect plan.estimate.proposed == best
}

// Counts an hour's wakeups from a list of every tick. One wakeup handles 50 microseconds of them.
fn wakeups_of_every_tick(periods: [Int]) -> Int {
  var moments = periods.flat_map(period => {
    List.filled_by(3_600_000_000_000 / period, at => (at + 1) * period)
  })

  moments.sort_by_int(moment => moment)
  var count = 0, awake_until = 0
  for moment in moments {
    if moment <= awake_until { continue }
    count += 1
    awake_until = moment + 50_000
  }

  count
}

// A rate in Hz, as a period that was rounded either way, or was cut to whole microseconds.
type Hz = Int where 1 <= it <= 60
type Rate = rounded_down(Hz) | rounded_up(Hz) | in_micros(Hz)
type Rates = List<Rate> where 1 <= it.size <= 2
type SlowMs = Int where 40 <= it <= 1200
type SlowTimers = List<SlowMs> where 1 <= it.size <= 2

fn Rate.period(self) -> Period {
  match self {
    :rounded_down(hz) => 1_000_000_000 / hz
    :rounded_up(hz) => 1_000_000_000 / hz + 1
    :in_micros(hz) => 1_000_000 / hz * 1000
  }
}

// Plans for timers that start together. The first ones are critical, and the rest have 10%.
fn plan_beside(critical: [Int], flexible_ms: [Int]) -> Plan {
  var timers = List<Timer>(), file = "robot * 10%\n"
  for fd, period in critical + flexible_ms.map(ms => ms * 1_000_000) {
    timers.push(Timer {
      process: Task { id: 1, name: "robot" },
      source: :descriptor(fd),
      schedule: Schedule { period },
    })

    if fd < critical.size { file.add("robot fd:{fd} critical\n") }
  }

  propose(Sample { processes: [], timers }, tolerance_file.parse(file))
}

test "beside timers at any rate, a plan adds no wakeups, and its estimates count every tick" (
  rates: Rates,
  slow: SlowTimers,
) {
  set_time_limit(120s)
  plan = plan_beside(rates.map(rate => rate.period()), slow.map(ms => Int(ms)))
  kept = wakeups_of_every_tick(plan.proposals.map(each => Int(each.timer.schedule.period)))
  followed = wakeups_of_every_tick(plan.proposals.map(each => {
    if each.new_ms is some(ms) { ms * 1_000_000 } else { each.timer.schedule.period }
  }))

  expect followed <= kept
  expect plan.estimate == Estimate { now: kept, together: kept, proposed: followed }
}

fn periods_beside(critical: [Int], flexible_ms: [Int]) -> List<Ms?> {
  plan_beside(critical, flexible_ms).proposals[critical.size..].map(each => each.new_ms)
}

test "timers move to whole milliseconds that share the ticks of a camera's rate" {
  expect periods_beside([66_666_667], [190]) == [200]
  expect periods_beside([41_666_667], [120, 470]) == [125, 500]
  expect periods_beside([33_333_333], [105, 1150]) == [100, 1200]
  expect periods_beside([16_666_667], [48]) == [50]
  expect periods_beside([8_333_333], [26]) == [25]
}

test "a timer that shares all its ticks for the hour is left alone, while another moves" {
  expect periods_beside([33_333_333], [190, 1100]) == [200, none]
}

test "a timer is slowed down if it can only drift past the critical one" {
  expect periods_beside([each(33_333_000, 16_667_000)], [100]) == [110]
  expect periods_beside([each(33_333_000, 16_667_000)], [1000]) == [1100]
}

type WholeHz = Int where 10 <= it <= 60
type MediumMs = Int where 40 <= it <= 120

test "beside a timer at any rate, a plan is within 1% of the best of all choices" (
  hz: WholeHz,
  ms: MediumMs,
) {
  set_time_limit(120s)
  critical = (1_000_000_000 + hz / 2) / hz
  var best = Int.max_value()
  for choice in ms - ms / 10..=ms + ms / 10 {
    best = min(best, ticks.count_aligned_wakeups([critical, choice * 1_000_000], ticks.hour))
  }

  expect plan_beside([critical], [ms]).estimate.proposed <= best + best / 100
}
