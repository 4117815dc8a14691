// Looks at the robot's processes in /proc at both ends of the sample, and at their timers four
// times in between. It sleeps for the rest, so that it adds few wakeups of its own. Afterwards it
// watches any timers that it found unread.
import io
import random
import tasks
import ./loops
import ./problems { Problem }
import ./proc_files { ids_in, live_thread, read_schedstat, read_stat, read_thread, read_timer }
import ./samples { Sample, Unmeasured, UnsteadyTimer }
import ./threads { CpuTimes, Reading, Remainder, Task, Thread, Window }
import ./timers
import ./tolerances { Rule }

// A timer that's caught between a tick and its reader is read again, this often and this far apart.
const max_rereads = 3
const reread_delay = 1300us

// The timers that were found unread are watched for this long, all at once. It has to stay short of
// the 2 seconds that this may add to a run.
const watch_length = 1500ms

fn read_exact_cpu(process: Task, readings: [Reading]) -> Map<Size, Duration> {
  var times = Map<Size, Duration>()
  for reading in readings {
    schedstat = read_schedstat("/proc/{process.id}/task/{reading.task.id}") else continue
    times[reading.task.id] = schedstat.cpu
  }

  times
}

// An end of the sample.
type End = first | last

// The threads go on running while they're read. So the process is read inside their readings, where
// it can't gain any time of theirs, and next to the busiest, so that it loses little of its own.
fn read_cpu_times(process: Task, readings: [Reading], end: End) -> CpuTimes? {
  busiest_last = readings.sorted_by(reading => (reading.is_running, reading.cpu.micros()))
  var times = Map<Size, Duration>()
  if end is :first { times = read_exact_cpu(process, busiest_last) }
  stat = try read_stat("/proc/{process.id}")
  at = Clock.monotonic()
  if end is :last { times = read_exact_cpu(process, busiest_last.reversed()) }
  CpuTimes { at, process: stat, threads: times }
}

fn pause(length: Duration) {
  if tasks.sleep(length) is not :woke { fail Problem.interrupted }
}

fn pause_until(micros: Int) { pause(1us * max(micros - Clock.monotonic_micros(), 0)) }

// One look at a process's timers.
data TimerLook {
  readings: Map<Size, timers.Reading> = Map(),
  unread: Set<Size> = Set(),  // those that were unread at any moment of the look
}

fn read_timers(fdinfo: Path) -> TimerLook {
  var readings = Map<Size, timers.Reading>(), unread = Set<Size>(), wanted = ids_in(fdinfo)
  for round in 0..=max_rereads {
    if wanted.is_empty() { break }
    if round > 0 { pause(reread_delay) }
    for fd in wanted {
      // A timer looks stopped for an instant as it ticks, so that doesn't replace what was read.
      reading = read_timer(fdinfo, fd) else continue
      if round == 0 or reading.is_in_use() { readings[fd] = reading }
      if reading.is_unread() { unread.add(fd) }
    }

    wanted.retain(fd => readings.get(fd) is some(reading) and reading.has_no_phase())
  }

  TimerLook { readings, unread }
}

// Returns none if this user may not read them.
fn look_at_timers(process: Task) -> TimerLook? {
  // The process's own fdinfo is empty once its main thread has ended, so this asks a live thread.
  live = live_thread(process) else return TimerLook {}
  read_timers("/proc/{process.id}/task/{live}/fdinfo") catch io.Error { reason: :denied, .. } {
    none
  }
}

// One look at a process. Its CPU times are none if it has gone.
data Look { threads: Map<Size, Reading> = Map(), cpu: CpuTimes?, timers: TimerLook? }

// A look between the ends leaves out the threads. The CPU time is in case the process doesn't last.
fn glance_at(process: Task) -> Look {
  Look { timers: look_at_timers(process), cpu: read_cpu_times(process, [], :last) }
}

fn look_at(process: Task, end: End) -> Look {
  var readings = Map<Size, Reading>()
  for id in ids_in("/proc/{process.id}/task") {
    if read_thread(process, id) is some(reading) { readings[id] = reading }
  }

  cpu = read_cpu_times(process, readings.values(), end)
  Look { threads: readings, cpu, timers: look_at_timers(process) }
}

// A descriptor that a look found unread, and its readings from after the sample.
data Watched { process: Task, thread: Size, fd: Size, readings: List<timers.Reading> = [] }

fn found_unread(process: Task, looks: [Look]) -> List<Watched> {
  fds = Set.of(looks.filter_map(look => look.timers?.unread.keys()).flat_map(each => each))
  if fds.is_empty() { return [] }
  thread = live_thread(process) else return []
  fds.map(fd => Watched { process, thread, fd })
}

fn watch(edit unread: List<Watched>, end: MonotonicTime) {
  var rng = random.new(0)
  while not unread.is_empty() {
    for edit timer in unread {
      if Clock.monotonic() >= end { return }
      fdinfo: Path = "/proc/{timer.process.id}/task/{timer.thread}/fdinfo"
      reading = read_timer(fdinfo, timer.fd) catch io.Error { reason: :denied, .. } { none }
      if reading is some(found) { timer.readings.push(found) }
    }

    // The pauses vary, so that the readings fall all over each timer's period.
    pause(1ms * (1 + rng.below(3)))
  }
}

// The threads of one process that were seen at either end of the sample.
data SeenThreads { measured: List<Thread> = [], unmeasured: List<Unmeasured> = [] }

spec fn SeenThreads.lists(self, task: Task) -> Bool {
  @measured.any(thread => thread.task == task) or @unmeasured.any(thread => thread.task == task)
}

fn threads_of(process: Task, first: Look, last: Look) -> SeenThreads {
  // No thread that was seen is dropped: it's measured from its own two readings, or said not to be.
  claim every id, before in first.threads {
    result.unmeasured.any(thread => thread.task == before.task)
      or last.threads.get(id) is some(after)
        and before.at < after.at
        and threads.measure(process, before, after) is some(thread)
        and result.measured.has(thread)
  }

  claim every _, after in last.threads { result.lists(after.task) }

  var seen = SeenThreads {}, measured_ids = Set<Size>()
  for id, before in first.threads {
    invariant every each, after in last.threads {
      not measured_ids.has(each) or seen.measured.any(thread => thread.task == after.task)
    }

    if last.threads.get(id) is some(after)
        and threads.measure(process, before, after) is some(thread) {
      seen.measured.push(thread)
      measured_ids.add(id)
    } else {
      seen.unmeasured.push(Unmeasured { process, task: before.task, change: :ended })
    }
  }

  for id, after in last.threads {
    if not measured_ids.has(id) {
      seen.unmeasured.push(Unmeasured { process, task: after.task, change: :started })
    }
  }

  seen
}

fn remainder_of(process: Task, looks: [Look], seen: SeenThreads, length: Window) -> Remainder? {
  before = try looks[0].cpu
  times =
    looks.filter_map(look => look.cpu).filter(cpu => cpu.process.started == before.process.started)
  latest = times.last() else panic("the first look saw the process")

  // Linux forgets a process that has ended. What it was last seen to have used stands for the
  // sample.
  after = if times.size == looks.size {
    latest
  } else {
    CpuTimes { ..latest, at: before.at + length }
  }

  threads.remainder(process, before, after, seen.measured, not seen.unmeasured.is_empty())
}

// Returns the numbers of the descriptors that were left out.
fn add_descriptors(
  edit sample: Sample,
  process: Task,
  began_micros: Size,
  looks: [Look],
  unread: [Watched],
) -> List<Size> {
  if looks.any(look => look.timers is none) {
    sample.hidden.push(process)
    return []
  }

  var left_out_fds = List<Size>()
  for fd in Set.of(looks.filter_map(look => look.timers?.readings.keys()).flat_map(fds => fds)) {
    readings = looks.map(look => look.timers?.readings.get(fd))
    watched = unread.first_where(timer => timer.fd == fd and timer.process == process)?.readings
    match timers.behavior(process, fd, began_micros, readings, watched else []) {
      :steady(timer) => sample.timers.push(timer)
      :unsteady(reason) => {
        sample.unsteady_timers.push(UnsteadyTimer { process, source: :descriptor(fd), reason })
        sample.glimpsed.extend(Set.of(readings.filter_map(each => each?.timer(process, fd))).keys())
        left_out_fds.push(fd)
      }
      :unused => {}
    }
  }

  left_out_fds
}

// A loop that's left out is kept as a left-out descriptor is, so that its tolerances still hold.
fn add_loops(edit sample: Sample, thread: Thread, drivers: [Size], rules: [Rule]) {
  // The loops become periodic timers just if the sample bears them out, and none is dropped.
  claim if loops.bears_out(thread, loops.declared(thread, rules)) {
    sample.timers
        == old sample.timers + loops.as_timers(thread, drivers, loops.declared(thread, rules))
      and sample.glimpsed == old sample.glimpsed
  } else {
    sample.glimpsed
        == old sample.glimpsed + loops.as_timers(thread, drivers, loops.declared(thread, rules))
      and sample.timers == old sample.timers
  }

  periods = loops.declared(thread, rules)
  declared = loops.as_timers(thread, drivers, periods)
  if loops.refusal(thread, periods) is some(reason) {
    sample.unsteady_timers.append(declared.map(timer => UnsteadyTimer {
      process: timer.process,
      source: timer.source,
      reason,
    }))

    sample.glimpsed.append(declared)
  } else {
    sample.timers.append(declared)
  }
}

fn add_process(
  edit sample: Sample,
  process: Task,
  began_micros: Size,
  length: Window,
  looks: [Look],
  unread: [Watched],
  rules: [Rule],
) {
  require not looks.is_empty()

  // The sample keeps the threads that it had, and gets all of this process's.
  spec added = threads_of(process, looks[0], looks[looks.size - 1])
  claim sample.threads == old sample.threads + added.measured
  claim sample.unmeasured == old sample.unmeasured + added.unmeasured

  seen = threads_of(process, looks[0], looks[looks.size - 1])
  if remainder_of(process, looks, seen, length) is some(rest) { sample.remainders.push(rest) }
  left_out_fds = add_descriptors(edit sample, process, began_micros, looks, unread)
  for thread in seen.measured { add_loops(edit sample, thread, left_out_fds, rules) }

  sample.threads.extend(seen.measured)
  sample.unmeasured.extend(seen.unmeasured)
}

pub fn take_sample(processes: [Task], length: Window, rules: [Rule]) -> Sample {
  began_micros = Clock.monotonic_micros()
  first_looks = processes.map(process => look_at(process, :first))
  from_micros = Clock.monotonic_micros()
  first_timers =
    first_looks.filter_map(look => look.timers?.readings.values()).flat_map(each => each)
  var looks_between = List<List<Look>>()
  for moment in timers.moments_to_look(first_timers, from_micros, length) {
    pause_until(moment)
    looks_between.push(processes.map(glance_at))
  }

  pause_until(from_micros + length.micros())
  last_looks = processes.map(process => look_at(process, :last))
  watch_end = Clock.monotonic() + watch_length
  all_looks = List.filled_by(processes.size, at => {
    [first_looks[at]] + looks_between.map(each => each[at]) + [last_looks[at]]
  })

  var unread = List<Watched>()
  for at, process in processes { unread.append(found_unread(process, all_looks[at])) }
  watch(edit unread, watch_end)

  var sample = Sample { processes: copy processes }
  for at, process in processes {
    add_process(edit sample, process, began_micros, length, all_looks[at], unread, rules)
  }

  sample
}
