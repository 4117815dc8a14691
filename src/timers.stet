// Works out what a timer descriptor did between two looks at it.
import ./proc_text { TimerInfo }
import ./threads { Task }
import ./ticks { Period, Schedule }

// A descriptor's state at some moment between two readings of the monotonic clock.
pub data Reading { info: TimerInfo, from_micros: Size, to_micros: Size }

// A periodic timer that kept to one schedule through the sample.
pub data Timer {
  process: Task,
  fd: Size,
  schedule: Schedule,
  has_ticked: Bool = true,  // false if it's so slow that the sample fell between its ticks
}

// Why a timer that's in use has no steady rate to match or to change.
pub table Unsteady | description: Str {
  one_shot         | "has no interval, and is set again for each tick"
  unread           | "has expired, and won't tick again until it's read"
  delayed          | "is waiting for a first tick that's more than a period away"
  changed          | "was started, stopped or set again during the sample"
}

pub type Behavior = steady(Timer) | unsteady(Unsteady) | unused

// Linux only schedules a periodic timer's next tick when the last one is read. Until then it shows
// no time remaining, and so no phase.
pub fn Reading.has_no_phase(self) -> Bool { @info.interval > 0 and @info.remaining == 0 }

fn Reading.is_in_use(self) -> Bool { @info.remaining > 0 or @info.has_unread_ticks }

// Once a periodic timer has begun to tick, its next tick is never more than a period away.
fn Reading.is_delayed(self) -> Bool { @info.remaining > @info.interval }

fn Reading.schedule(self, period: Period, began_micros: Size) -> Schedule? {
  if @has_no_phase() { return none }
  middle = (i128(@from_micros) + @to_micros) * 500
  Schedule {
    period,
    phase: Int((middle + @info.remaining - i128(began_micros) * 1000).floor_mod(period)),
    blur: (@to_micros - @from_micros) * 500,
  }
}

// A reading is none if the descriptor wasn't an open timer at that look. Phases are measured from
// when the sample began, since that's the time from which timers drift.
pub fn behavior(
  process: Task,
  fd: Size,
  began_micros: Size,
  first: Reading?,
  second: Reading?,
) -> Behavior {
  // A steady timer is this descriptor's, and had its period and had begun to tick at both looks.
  claim if result is :steady(timer) {
    timer.process == process and timer.fd == fd and every look in [first, second] {
      look is some(reading)
        and reading.info.remaining <= reading.info.interval == timer.schedule.period
    }
  }

  in_use = [first, second].filter_map(reading => reading).filter(reading => reading.is_in_use())
  if in_use.is_empty() { return :unused }
  if in_use.all(reading => reading.info.interval == 0) { return :unsteady(:one_shot) }
  [before, after] = in_use else return :unsteady(:changed)
  if before.info.interval != after.info.interval { return :unsteady(:changed) }
  if before.is_delayed() and after.is_delayed() { return :unsteady(:delayed) }
  if before.is_delayed() or after.is_delayed() { return :unsteady(:changed) }

  period = before.info.interval
  schedules = in_use.filter_map(reading => reading.schedule(period, began_micros))
  sharpest = schedules.min_by(schedule => schedule.blur) else return :unsteady(:unread)

  // A watchdog that keeps being put off has an interval too, but its phase moves. That isn't seen
  // if it has moved by whole periods (see NOTES.md).
  if not schedules.all(schedule => schedule.is_in_step_with(sharpest)) {
    return :unsteady(:changed)
  }

  has_ticked = before.info.remaining / 1000 <= after.to_micros - before.from_micros
  :steady(Timer { process, fd, schedule: sharpest, has_ticked })
}

// The timer that a descriptor was at one look, with no phase. It's none unless that was periodic.
pub fn Reading.timer(self, process: Task, fd: Size) -> Timer? {
  if not @is_in_use() { return none }
  Timer { process, fd, schedule: Schedule { period: try Period.of(@info.interval) } }
}
