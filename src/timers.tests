const robot = Task { id: 1, name: "robot" }
const ms = 1_000_000

fn seen(at_ms: Int, interval_ms: Int, remaining_ms: Int, unread: Bool = false) -> Reading {
  Reading {
    info: TimerInfo {
      interval: interval_ms * ms,
      remaining: remaining_ms * ms,
      has_unread_ticks: unread,
    },
    from_micros: at_ms * 1000,
    to_micros: at_ms * 1000,
  }
}

fn between(first: Reading?, second: Reading?) -> Behavior { behavior(robot, 3, 0, [first, second]) }

fn steady(period_ms: Int, phase_ms: Int, has_ticked: Bool = true) -> Behavior {
  schedule = Schedule { period: period_ms * ms, phase: phase_ms * ms }
  :steady(Timer { process: robot, source: :descriptor(3), schedule, has_ticked })
}

test "a timer that keeps its interval and phase is steady" {
  expect between(seen(0, 30, 7), seen(1000, 30, 27)) == steady(30, 7)
  expect between(seen(0, 30, 0, unread: true), seen(1000, 30, 27)) == steady(30, 7)
  expect between(seen(0, 9000, 5000), seen(1000, 9000, 4000))
    == steady(9000, 5000, has_ticked: false)
}

test "the phase is measured from when the sample began" {
  expect behavior(robot, 3, 5_000_000, [seen(5002, 30, 5), seen(6000, 30, 27)]) == steady(30, 7)
}

test "the phase comes from the look that wasn't held up" {
  held_up = Reading { ..seen(0, 30, 7), to_micros: 8000 }
  expect between(held_up, seen(1000, 30, 27)) == steady(30, 7)
}

test "other timers are told apart" {
  expect between(seen(0, 30, 0), seen(1000, 30, 0)) == :unused
  expect between(seen(0, 0, 5), seen(1000, 0, 0)) == :left_out(:one_shot)
  expect between(seen(0, 30, 0, unread: true), seen(1000, 30, 0, unread: true))
    == :left_out(:unread)

  second: Reading? = each(none, seen(1000, 30, 0), seen(1000, 40, 7), seen(1000, 30, 20))
  expect between(seen(0, 30, 7), second) == :left_out(:changed)
  expect between(none, seen(1000, 30, 27)) == :left_out(:changed)
}

test "a look in between can show that a timer was set again" {
  middle: Reading? =
    each(none, seen(500, 0, 0), seen(500, 40, 17), seen(500, 30, 20), seen(500, 30, 47))
  expect behavior(robot, 3, 0, [seen(0, 30, 7), middle, seen(1000, 30, 27)]) == :left_out(:changed)
}

test "a timer stays steady if a look in between finds it in step, or just after a tick" {
  middle = each(seen(500, 30, 17), seen(517, 30, 0, unread: true))
  expect behavior(robot, 3, 0, [seen(0, 30, 7), middle, seen(1000, 30, 27)]) == steady(30, 7)
}

// What becomes of a 100 ms timer that both looks find unread, and that's then watched.
fn after_watching(watched: [Reading]) -> Behavior {
  behavior(robot, 3, 0, [seen(10, 100, 0, unread: true), seen(1010, 100, 0, unread: true)], watched)
}

test "a timer may be unread at a quarter of the readings in the last tenth of its period" {
  (age_ms, missed, is_steady) = each((90, 2, true), (90, 3, false), (99, 3, false), (89, 7, true))
  watched = List.filled_by(8, tick => {
    is_missed = tick < missed
    seen(1000 + tick * 100 + age_ms, 100, if is_missed { 0 } else { 100 - age_ms }, is_missed)
  })

  expect after_watching(watched) == if is_steady { steady(100, 0) } else { :left_out(:unread) }
}

test "a timer may look stopped while it's watched, but not out of step" {
  expect after_watching([seen(1050, 100, 50), seen(1100, 100, 0), seen(1195, 0, 0)])
    == steady(100, 0)
  expect after_watching([seen(1100, 100, 0)]) == :left_out(:unread)
  expect after_watching([seen(1050, 100, 50), seen(1150, 100, 70)]) == :left_out(:changed)
}

test "a timer that's slower than the watch has to be seen to be read" {
  looks: List<Reading?> = [seen(0, 9000, 500), seen(1000, 9000, 0, unread: true)]
  expect behavior(robot, 3, 0, looks, [seen(2500, 9000, 0, unread: true)]) == :left_out(:unread)
  expect behavior(robot, 3, 0, looks, [seen(2500, 9000, 7000)]) == steady(9000, 500)
}

test "there's a look in each quarter of any sample, whatever the timers are" (
  first: List<Reading>,
  length: Window,
) {
  moments = moments_to_look(first, 7, length)
  quarter = length.micros() / 4
  expect moments.size == 4
  for at, moment in moments { expect at * quarter <= moment - 7 <= (at + 1) * quarter }
}

test "the longest interval that Linux keeps doesn't overflow" {
  info = TimerInfo {
    interval: Int.max_value(),
    remaining: Int.max_value(),
    has_unread_ticks: false,
  }

  reading = Reading { info, from_micros: 1 << 53, to_micros: 1 << 53 }
  expect between(reading, reading) is :steady(_)
}

type PeriodMs = Int where 1 <= it <= 1500
type FirstTickMs = Int where -3000 <= it <= 3000

test "a timer is steady just if it has every tick of its schedule, whenever it begins" (
  period_ms: PeriodMs,
  first_tick_ms: FirstTickMs,
) {
  ticks_ms = List.filled_by(6001, count => first_tick_ms + count * period_ms)
  looks = [0, 1000].map(at => {
    next = ticks_ms.first_where(tick => tick > at) else panic("the ticks outlast the sample")
    seen(at, period_ms, next - at)
  })

  phase_ms = first_tick_ms.floor_mod(period_ms)
  due = List.filled_by(3000, at => at + 1).filter(at => at % period_ms == phase_ms)
  has_every_tick = due.size == ticks_ms.count(tick => 0 < tick <= 3000)
  expect (between(looks[0], looks[1]) is :steady(_)) == has_every_tick
}
