// Works out what a timer descriptor did between the looks at it, and when to look.
import random
import ./proc_text { TimerInfo }
import ./threads { Task, Window }
import ./ticks { Period, Schedule }

// The timers are looked at this many times between the ends of the sample, each time at the best of
// this many moments.
const looks_between = 4
const moments_tried = 100

// A timer that's watched may miss up to one tick in this many, as any does on a busy machine.
const max_miss = 4

// A descriptor's state at some moment between two readings of the monotonic clock.
pub data Reading { info: TimerInfo, from_micros: Size, to_micros: Size }

// A timer is a descriptor, or a thread's loop that the tolerances declare. A loop's `drivers` are
// the left-out descriptors of its process, since it may be waiting for any of them.
pub type Source = descriptor(Size) | loop_in(thread: Task, drivers: List<Size>)

// A periodic timer that kept to one schedule through the sample. A loop's has no phase.
pub data Timer {
  process: Task,
  source: Source,
  schedule: Schedule,
  has_ticked: Bool = true,  // false if it's so slow that the sample fell between its ticks
}

// A timer that's in use or declared, but has no rate that can be matched, changed or estimated. Its
// tolerances still hold for the periodic timers that have one of its periods.
pub data LeftOut {
  process: Task,
  source: Source,
  periods: List<Period>,  // each that it had at a look, or the one that it was declared with
  reason: WhyLeftOut,
}

pub table WhyLeftOut | description: Str {
  one_shot           | "has no interval, and is set again for each tick"
  unread             | "has expired, and won't tick again until it's read"
  delayed            | "is waiting for a first tick that's more than a period away"
  changed            | "was started, stopped or set again during the sample"
  short_sample       | "needs a longer sample"
  too_seldom         | "its thread wakes too seldom"
}

// The timer that this was while it had one of its periods. It has no phase.
pub fn LeftOut.with_period(self, period: Period) -> Timer {
  claim result.process == @process and result.source == @source and result.schedule.period == period

  Timer { process: @process, source: @source, schedule: Schedule { period } }
}

pub fn Timer.left_out(self, reason: WhyLeftOut) -> LeftOut {
  claim result.process == @process
    and result.source == @source
    and result.periods == [@schedule.period]

  LeftOut { process: @process, source: @source, periods: [@schedule.period], reason }
}

pub type Behavior = steady(Timer) | left_out(WhyLeftOut) | unused

// Linux only schedules a periodic timer's next tick when the last one is read. Until then it shows
// no time remaining, and so no phase.
pub fn Reading.has_no_phase(self) -> Bool { @info.interval > 0 and @info.remaining == 0 }

pub fn Reading.is_in_use(self) -> Bool { @info.remaining > 0 or @info.has_unread_ticks }

pub fn Reading.is_unread(self) -> Bool { @has_no_phase() and @info.has_unread_ticks }

// Once a periodic timer has begun to tick, its next tick is never more than a period away.
fn Reading.is_delayed(self) -> Bool { @info.remaining > @info.interval }

fn Reading.schedule(self, period: Period, began_micros: Size) -> Schedule? {
  if @has_no_phase() { return none }
  middle = (i128(@from_micros) + @to_micros) * 500
  Schedule {
    period,
    phase: Int((middle + @info.remaining - i128(began_micros) * 1000).floor_mod(period)),
    blur: (@to_micros - @from_micros) * 500,
  }
}

// Whether a timer that keeps to this reading will then be late in its period. The very end doesn't
// count, since a look that's held up would miss it.
fn Reading.is_late_at(self, micros: Int) -> Bool {
  period = i128(@info.interval)
  age = (i128(micros - @to_micros) * 1000 - @info.remaining).floor_mod(period)
  period * 6 <= age * 10 <= period * 9
}

// Chooses a moment in each quarter of the sample for another look. A watchdog that's put off twice
// in its interval never gets late in its period. So each moment is one when many timers should be
// late that weren't at the earlier ones. They're drawn at random, to keep to no timer's beat.
pub fn moments_to_look(first: [Reading], from_micros: Size, length: Window) -> List<Int> {
  claim result.size <= 4

  var unchecked = first.filter(reading => reading.info.interval > 0 and reading.info.remaining > 0)
  var rng = random.new(0), moments = List<Int>()
  part = length.micros() / looks_between
  for at in 0..looks_between {
    tried = List.filled_by(moments_tried, _ => from_micros + at * part + rng.below(part + 1))
    best = tried.max_by(moment => unchecked.count(reading => reading.is_late_at(moment)))
      else panic("some moments are tried")
    unchecked.retain(reading => not reading.is_late_at(best))
    moments.push(best)
  }

  moments
}

// Whether this was read in the last tenth of a period. It goes by the end of the read, since the
// state may be from just after a tick that came during it.
fn Reading.is_just_before_tick(self, schedule: Schedule, began_micros: Size) -> Bool {
  age = (i128(@to_micros - began_micros) * 1000 - schedule.phase).floor_mod(schedule.period)
  age * 10 >= i128(schedule.period) * 9
}

// A tick that's unread early in its period shows nothing, since its thread may work before it
// reads. One that's still unread just before the next is due is taken to cost the timer that tick.
fn is_read_in_time(readings: [Reading], schedule: Schedule, began_micros: Size) -> Bool {
  due = readings.filter(reading => reading.is_just_before_tick(schedule, began_micros))
  readings.any(reading => reading.info.remaining > 0)
    and due.count(reading => reading.is_unread()) * max_miss <= due.size
}

// There's a reading for each look, in order. It's none if the descriptor wasn't an open timer then.
// `watched` has those from after the sample, which are only taken if a look found the timer unread.
// Phases are measured from when the sample began, since that's the time from which timers drift.
pub fn behavior(
  process: Task,
  fd: Size,
  began_micros: Size,
  looks: [Reading?],
  watched: [Reading] = [],
) -> Behavior {
  // A steady timer is this descriptor's, and had its period and had begun to tick at every look.
  claim if result is :steady(timer) {
    timer.process == process and timer.source == :descriptor(fd) and every look in looks {
      look is some(reading)
        and reading.info.remaining <= reading.info.interval == timer.schedule.period
    }
  }

  // No look found it out of step with the schedule that it's given.
  claim if result is :steady(timer) {
    every look in looks {
      if look?.schedule(timer.schedule.period, began_micros) is some(seen) {
        seen.is_in_step_with(timer.schedule)
      }
    }
  }

  // One that stays expired from the end of the sample on is never taken to tick.
  claim if result is :steady(_) {
    (looks.last() is some(some(last)) and last.info.remaining > 0)
      or watched.any(reading => reading.info.remaining > 0)
  }

  in_use = looks.filter_map(look => look).filter(reading => reading.is_in_use())
  (some(before), some(after)) = (in_use.first(), in_use.last()) else return :unused
  if in_use.all(reading => reading.info.interval == 0) { return :left_out(:one_shot) }
  period = before.info.interval
  if not looks.all(
    look => look is some(seen) and seen.is_in_use() and seen.info.interval == period
  ) {
    return :left_out(:changed)
  }

  if in_use.all(reading => reading.is_delayed()) { return :left_out(:delayed) }
  if in_use.any(reading => reading.is_delayed()) { return :left_out(:changed) }

  // A timer looks stopped for an instant as it ticks, and many readings are bound to meet that.
  later = watched.filter(reading => reading.is_in_use() and reading.info.interval == period)
  schedules = in_use.filter_map(reading => reading.schedule(period, began_micros))
    + later.filter_map(reading => reading.schedule(period, began_micros))
  sharpest = schedules.min_by(schedule => schedule.blur) else return :left_out(:unread)

  // A watchdog that keeps being put off has an interval too, but its phase moves. That isn't seen
  // if it has moved by whole periods at every look (see README.md).
  if not schedules.all(schedule => schedule.is_in_step_with(sharpest)) {
    return :left_out(:changed)
  }

  prove looks.last() is some(some(last)) and last == after
  prove every reading in later { watched.has(reading) }
  if not is_read_in_time([after] + later, sharpest, began_micros) { return :left_out(:unread) }

  has_ticked = before.info.remaining / 1000 <= after.to_micros - before.from_micros
  :steady(Timer { process, source: :descriptor(fd), schedule: sharpest, has_ticked })
}

// The period that a descriptor had at one look. It's none if it was stopped, or had no interval.
pub fn Reading.period(self) -> Period? {
  if @is_in_use() { Period.of(@info.interval) } else { none }
}
