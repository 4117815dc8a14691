// Looks at the robot's processes in /proc at both ends of the sample, and at their timers four
// times in between. It sleeps for the rest, so that it adds few wakeups of its own.
import io
import tasks
import ./problems { Problem }
import ./proc_files { ids_in, live_thread, read_schedstat, read_stat, read_thread, read_timer }
import ./threads { CpuTimes, Reading, Task, Window }
import ./timers

// A timer that's caught between a tick and its reader is read again, this often and this far apart.
const max_rereads = 3
const reread_delay = 1300us

// One look at a process's timers.
pub data TimerLook {
  readings: Map<Size, timers.Reading> = Map(),
  unread: Set<Size> = Set(),  // those that were unread at any moment of the look
}

// One look at a process. Its CPU times are none if it has gone.
pub data Look { threads: Map<Size, Reading> = Map(), cpu: CpuTimes?, timers: TimerLook? }

// All the looks at one process, in order. Only the first and the last have its threads.
pub data Series { process: Task, began_micros: Size, looks: List<Look> }

pub fn Series.first(self) -> read Look { @looks[0] }

pub fn Series.last(self) -> read Look { @looks[@looks.size - 1] }

// An end of the sample.
type End = first | last

pub fn pause(length: Duration) {
  if tasks.sleep(length) is not :woke { fail Problem.interrupted }
}

fn pause_until(micros: Int) { pause(1us * max(micros - Clock.monotonic_micros(), 0)) }

fn read_exact_cpu(process: Task, readings: [Reading]) -> Map<Size, Duration> {
  var times = Map<Size, Duration>()
  for reading in readings {
    schedstat = read_schedstat("/proc/{process.id}/task/{reading.task.id}") else continue
    times[reading.task.id] = schedstat.cpu
  }

  times
}

// Reads the time of the whole process, but not that of each thread.
fn read_process_cpu(process: Task) -> CpuTimes? {
  stat = try read_stat("/proc/{process.id}")
  CpuTimes { at: Clock.monotonic(), process: stat, threads: Map() }
}

// The threads go on running while they're read. So the process is read inside their readings, where
// it can't gain any time of theirs, and next to the busiest, so that it loses little of its own.
fn read_cpu_times(process: Task, readings: [Reading], end: End) -> CpuTimes? {
  busiest_last = readings.sorted_by(reading => (reading.is_running, reading.cpu.micros()))
  match end {
    :first => {
      exact = read_exact_cpu(process, busiest_last)
      total = try read_process_cpu(process)
      CpuTimes { ..total, threads: exact }
    }
    :last => {
      total = try read_process_cpu(process)
      CpuTimes { ..total, threads: read_exact_cpu(process, busiest_last.reversed()) }
    }
  }
}

fn read_timers(fdinfo: Path) -> TimerLook {
  var readings = Map<Size, timers.Reading>(), unread = Set<Size>(), wanted = ids_in(fdinfo)
  for round in 0..=max_rereads {
    if wanted.is_empty() { break }
    if round > 0 { pause(reread_delay) }
    for fd in wanted {
      // A timer looks stopped for an instant as it ticks, so that doesn't replace what was read.
      reading = read_timer(fdinfo, fd) else continue
      if round == 0 or reading.is_in_use() { readings[fd] = reading }
      if reading.is_unread() { unread.add(fd) }
    }

    wanted.retain(fd => readings.get(fd) is some(reading) and reading.has_no_phase())
  }

  TimerLook { readings, unread }
}

// Returns none if this user may not read them.
fn look_at_timers(process: Task) -> TimerLook? {
  // The process's own fdinfo is empty once its main thread has ended, so this asks a live thread.
  live = live_thread(process) else return TimerLook {}
  read_timers("/proc/{process.id}/task/{live}/fdinfo") catch io.Error { reason: :denied, .. } {
    none
  }
}

// A look between the ends leaves out the threads. The CPU time is in case the process doesn't last.
fn glance_at(process: Task) -> Look {
  Look { timers: look_at_timers(process), cpu: read_process_cpu(process) }
}

fn look_at(process: Task, end: End) -> Look {
  var readings = Map<Size, Reading>()
  for id in ids_in("/proc/{process.id}/task") {
    if read_thread(process, id) is some(reading) { readings[id] = reading }
  }

  cpu = read_cpu_times(process, readings.values(), end)
  Look { threads: readings, cpu, timers: look_at_timers(process) }
}

// Returns a series for each process, in the same order.
pub fn take_all(processes: [Task], length: Window) -> List<Series> {
  began_micros = Clock.monotonic_micros()
  var all =
    processes.map(process => Series { process, began_micros, looks: [look_at(process, :first)] })

  from_micros = Clock.monotonic_micros()
  first_timers =
    all.filter_map(series => series.first().timers?.readings.values()).flat_map(each => each)
  for moment in timers.moments_to_look(first_timers, from_micros, length) {
    pause_until(moment)
    for edit series in all { series.looks.push(glance_at(series.process)) }
  }

  pause_until(from_micros + length.micros())
  for edit series in all { series.looks.push(look_at(series.process, :last)) }

  all
}
