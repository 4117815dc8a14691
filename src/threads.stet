// Works out what a thread did between two looks at it.
import ./proc_text

// A process or a thread.
pub data Task { id: Size, name: Text }

// Whether `kept` is what Linux keeps of a longer name: as many whole characters as fit in 15 bytes.
pub spec fn is_cut_from(kept: Str, name: Str) -> Bool {
  kept.size <= 15 < name.size
    and name.bytes[..kept.size] == kept.bytes
    and name.is_boundary(kept.size)
    and every end in kept.size + 1..=15 { not name.is_boundary(end) }
}

// Whether a name that the user wrote means this task, whose own name Linux may have cut short.
pub fn Task.is_called(self, name: Str) -> Bool {
  claim result == (@name == name or is_cut_from(@name, name))

  @name == name or @name == name.first_bytes(proc_text.max_name_bytes)
}

// A thread's counters at one moment.
pub data Reading {
  task: Task,
  started: Size,  // tells this thread from a later one that gets the same id
  at: MonotonicTime,
  is_running: Bool,  // on a processor, or queued for one
  sleeps: Size,
  cpu: Duration,
  queued: Duration,
}

// The time between two looks.
pub type Window = Duration where it > 0s

// These go from the most restless to the least.
pub table Activity | label: Str {
  never_sleeps     | "NEVER SLEEPS"
  busy             | "BUSY"
  wakes            | "wakes"
  quiet            | "quiet"
}

pub data Thread {
  process: Task,
  task: Task,
  window: Window,
  wakeups: Size,
  cpu: Duration,
  activity: Activity,
}

// A count of sleeps can't decide this alone, since it's 0 both for a thread that slept throughout
// and for one that never slept. Nor can CPU time, which a spinning thread may be starved of.
fn activity(before: Reading, after: Reading) -> Activity {
  has_slept = after.sleeps != before.sleeps
  if not has_slept and before.is_running and after.is_running { return :never_sleeps }

  // The second test finds a thread that woke during the sample and has been running since.
  cpu = after.cpu - before.cpu
  awake = cpu + (after.queued - before.queued)
  if awake * 2 > after.at - before.at or (not has_slept and after.is_running and cpu > 0s) {
    return :busy
  }

  if has_slept or before.is_running or after.is_running or cpu != 0s { :wakes } else { :quiet }
}

// Returns none if the readings are of two different threads that had the same id.
pub fn measure(process: Task, before: Reading, after: Reading) -> Thread? {
  require before.at < after.at
  claim (result is none) == (after.started != before.started or after.sleeps < before.sleeps)
  claim if result is some(thread) { thread.wakeups == after.sleeps - before.sleeps }
  claim if result is some(thread) {
    thread.process == process
      and thread.task == after.task
      and thread.window == after.at - before.at
  }

  // A thread is flagged exactly if it was running at both looks, with no sleep between them.
  claim if result is some(thread) {
    (thread.activity is :never_sleeps)
      == (before.is_running and after.is_running and after.sleeps == before.sleeps)
  }

  // A thread that showed any sign of running isn't quiet.
  claim if result is some(thread) and thread.activity is :quiet {
    not before.is_running
      and not after.is_running
      and after.cpu == before.cpu
      and after.sleeps == before.sleeps
  }

  // A thread that calls exec takes over the main thread's id and start, but keeps its own counters.
  if after.started != before.started or after.sleeps < before.sleeps { return none }
  Thread {
    process,
    task: after.task,
    window: after.at - before.at,
    wakeups: after.sleeps - before.sleeps,
    cpu: after.cpu - before.cpu,
    activity: activity(before, after),
  }
}

// The CPU time that a process has used, with that of the threads that have ended, and the exact
// time of each thread whose kernel tells it.
pub data CpuTimes { at: MonotonicTime, process: proc_text.Stat, threads: Map<Size, Duration> }

// The CPU time that a process used outside its measured threads.
pub data Remainder { process: Task, window: Window, cpu: Duration }

// A kernel that doesn't keep exact times either has none or writes zeros.
fn exact_cpu(thread: Thread, before: CpuTimes, after: CpuTimes) -> Duration? {
  claim match (before.threads.get(thread.task.id), after.threads.get(thread.task.id)) {
    (some(start), some(end)) if end != 0s => result == end - start
    else => result is none
  }

  total = try after.threads.get(thread.task.id)
  if total == 0s { none } else { total - try before.threads.get(thread.task.id) }
}

// Returns none if there's too little to rank. `has_unmeasured` says that a look saw such a thread.
pub fn remainder(
  process: Task,
  before: CpuTimes,
  after: CpuTimes,
  measured: [Thread],
  has_unmeasured: Bool,
) -> Remainder? {
  require before.at < after.at
  spec left = (after.process.cpu - before.process.cpu).micros()
    - measured.sum(thread => (exact_cpu(thread, before, after) else thread.cpu).micros())
  spec reaches_limits = left >= 100_000 and left * 100 >= (after.at - before.at).micros() * 5
  claim if result is some(found) {
    reaches_limits
      and found.process == process
      and found.window == after.at - before.at
      and found.cpu.micros() == left
  }

  // Such time is never hidden, unless it may only be the rounding of the measured threads' own.
  claim if reaches_limits and result is none {
    not has_unmeasured and measured.any(thread => exact_cpu(thread, before, after) is none)
  }

  window = after.at - before.at
  micros = (after.process.cpu - before.process.cpu).micros()
    - measured.sum(thread => (exact_cpu(thread, before, after) else thread.cpu).micros())
  if micros < max(100_000, window.micros().ceil_div(20)) { return none }
  cpu = Duration.checked_from_micros(micros) else panic("no sample has that much CPU time")

  rounded = measured.count(thread => {
    thread.activity is not :quiet and exact_cpu(thread, before, after) is none
  })

  if not has_unmeasured and cpu <= proc_text.stat_rounding * (rounded + 1) { return none }
  Remainder { process, window, cpu }
}

// What the ranking has a row for.
pub type Entry = measured(Thread) | unmeasured(Remainder)

pub fn Entry.activity(self) -> Activity {
  match self {
    :measured(thread) => thread.activity
    :unmeasured(rest) => if rest.cpu > rest.window / 2 { :busy } else { :wakes }
  }
}

// Puts the most restless first.
pub fn ranked(entries: [Entry]) -> List<Entry> {
  claim is_permutation(result, entries)

  // Only quiet threads rank below a quiet one, and those that never sleep rank above all others.
  claim every low in 0..result.size {
    every high in 0..low {
      (result[high].activity() is not :quiet or result[low].activity() is :quiet)
        and (result[low].activity() is not :never_sleeps
          or result[high].activity() is :never_sleeps)
    }
  }

  // Unmeasured time ranks above the measured threads of its state.
  claim every low in 0..result.size {
    every high in 0..low {
      if result[low] is :unmeasured(_) and result[high] is :measured(_) {
        Int(result[high].activity()) < Int(result[low].activity())
      }
    }
  }

  entries.sorted_by(entry => match entry {
    :unmeasured(rest) => (Int(entry.activity()), 0, -rest.cpu.micros())
    :measured(thread) => (Int(entry.activity()), 1, -thread.wakeups)
  })
}
