import ./threads { Task }
import ./ticks { Schedule }

fn thread(id: Int, wakeups: Int, process: Int = 1) -> Thread {
  Thread {
    process: Task { id: process, name: "robot" },
    task: Task { id, name: "thread" },
    window: 10s,
    wakeups,
    cpu: 0s,
    activity: :wakes,
  }
}

fn timer(fd: Int, period_ms: Int, phase_us: Int, process: Int = 1) -> Timer {
  Timer {
    process: Task { id: process, name: "robot" },
    source: :descriptor(fd),
    schedule: Schedule { period: period_ms * 1_000_000, phase: phase_us * 1000 },
  }
}

// Matches threads with these wakeups in 10 s to timers with these periods in ms. Describes each
// thread by its timers' periods, any wakeups left over, and "?" if it's ambiguous.
fn matched(wakeups: [Int], periods: [Int], in_step: Bool = false) -> List<Text> {
  threads = List.filled_by(wakeups.size, at => thread(at, wakeups[at]))
  timers =
    List.filled_by(periods.size, at => timer(at, periods[at], if in_step { 0 } else { at * 170 }))
  match_timers(threads, timers).map(each => {
    var words = each.timers.map(timer => "{timer.schedule.period / 1_000_000}ms")
    if each.unexplained() > 0 { words.push("+{each.unexplained()}") }
    if each.is_ambiguous { words.push("?") }
    words.join(" ")
  })
}

test "a thread is matched to the timer with its rate" {
  expect matched([100, 1430, 501, 0], [20, 100]) == ["100ms", "+1430", "20ms", ""]
}

test "an event loop is matched to all its timers, though another thread's rate is nearer the first" {
  expect matched([1600, 1430], [10, 20, 100]) == ["10ms 20ms 100ms", "+1430"]
  expect matched([1010, 1430], [10, 1000]) == ["10ms 1000ms", "+1430"]
}

test "a thread that's explained in full doesn't take another's slow timer" {
  expect matched([630, 510], [17, 20, 250, 1000]) == ["17ms 250ms", "20ms 1000ms"]
}

test "timers that tick together wake a thread once" {
  expect matched([1000], [10, 20], in_step: true) == ["10ms 20ms"]
  expect matched([1430, 1000], [10, 20], in_step: true) == ["+1430", "10ms 20ms"]
  expect matched([600], [20, 50], in_step: true) == ["20ms 50ms"]
  expect matched([1000, 500], [10, 20], in_step: true) == ["10ms", "20ms"]
}

test "timers whose ticks stay within 50 microseconds wake a thread once" {
  (hz, slow_ms) = each((15, 200), (24, 125), (30, 100), (60, 50), (120, 25))
  fast = Timer { ..timer(3, 1, 0), schedule: Schedule { period: (1_000_000_000 + hz / 2) / hz } }
  sleeps_too = each(0, 70)
  found = match_timers([thread(1, hz * 10 + sleeps_too)], [fast, timer(4, slow_ms, 0)])[0]
  expect found.timers.size == 2

  // Each timer may explain one stray wakeup.
  expect 0 <= sleeps_too - found.unexplained() <= 2
}

test "wakeups beyond a thread's timers stay unexplained" {
  expect matched([800], [20]) == ["20ms +299"]
  expect matched([510], [20]) == ["20ms +9"]
}

test "a hundred timers that tick together don't hide a thread's other wakeups" {
  // The timers tick ten times in the sample, or at most eleven.
  timers = List.filled_by(100, fd => timer(fd, 1000, 0))
  found = match_timers([thread(1, 110)], timers)[0]
  expect found.timers.size == 100 and found.unexplained() == 99
}

test "a thread may miss a few ticks, but not most" {
  expect matched([460], [20]) == ["20ms"]
  expect matched([250], [20]) == ["+250"]
  expect matched([1000], [10, 200]) == ["10ms"]
}

test "threads with the same rate are ambiguous" {
  expect matched([500, 500, 70], [20]) == ["20ms ?", "+500 ?", "+70"]
}

test "a slow timer explains one wakeup, and only if it ticked" {
  expect matched([1], [60_000]) == ["60000ms"]
  silent = Timer { ..timer(3, 60_000, 0), has_ticked: false }
  expect match_timers([thread(1, 1)], [silent])[0].unexplained() == 1
}

type FewProcesses = Int where 1 <= it <= 2
type Wakeups = Int where 0 <= it <= 2000
type PeriodMs = Int where 5 <= it <= 200

test "a timer explains no more wakeups than it has ticks, and only in one thread of its process" (
  counts: List<(FewProcesses, Wakeups)>,
  periods: List<(FewProcesses, PeriodMs, u8)>,
) {
  threads = List.filled_by(counts.size, at => thread(at, counts[at].1, counts[at].0))
  timers =
    List.filled_by(periods.size, at => timer(at, periods[at].1, Int(periods[at].2), periods[at].0))
  var used = Set<Int>()
  for each in match_timers(threads, timers) {
    var most_ticks = 0
    for used_timer in each.timers {
      fd = timers.find(used_timer) else panic("a timer was made up")
      expect used_timer.process.id == each.thread.process.id and not used.has(fd)
      used.add(fd)
      most_ticks += 10_000 / periods[fd].1 + 1
    }

    expect each.thread.wakeups - each.unexplained() <= most_ticks
  }
}

type Multiple = Int where 1 <= it <= 400

test "timers that only tick with a faster one explain no wakeups of their own" (
  period_ms: PeriodMs,
  multiples: List<(Multiple, u8)>,
  other_wakeups: Wakeups,
) {
  var timers: List<Timer> = [timer(0, period_ms, 0)]
  for (multiple, late_ticks) in multiples {
    timers.push(timer(timers.size, period_ms * multiple, period_ms * 1000 * late_ticks))
  }

  // A second thread wakes too often for any of them to explain much of it.
  threads = [thread(1, 10_000 / period_ms + other_wakeups), thread(2, 100_000)]
  found = match_timers(threads, timers)[0]
  expect found.timers.size == timers.size
  expect found.unexplained() == max(other_wakeups - 1, 0)
}

type LateMicros = Int where 0 <= it <= 400
type Run = List<LateMicros> where it.size > 0

test "a run of ticks explains a wakeup for each 50 microseconds that have some" (late_us: Run) {
  var count = 0, woke = -100
  for moment in late_us.sorted() {
    if moment - woke > 50 {
      count += 1
      woke = moment
    }
  }

  // Each of those comes 100 times in the sample, or at most 101.
  timers = List.filled_by(late_us.size, fd => timer(fd, 100, late_us[fd]))
  found = match_timers([thread(1, count * 101 + 500)], timers)[0]
  expect found.timers.size == timers.size and found.unexplained() == 500
}
