// Works out what a thread did between two looks at it.
import ./proc_text

// A process or a thread.
pub data Task { id: Size, name: Text }

// Whether `kept` is what Linux keeps of a longer name: as many whole characters as fit in 15 bytes.
pub spec fn is_cut_from(kept: Str, name: Str) -> Bool {
  kept.size <= 15 < name.size
    and name.bytes[..kept.size] == kept.bytes
    and name.is_boundary(kept.size)
    and every end in kept.size + 1..=15 { not name.is_boundary(end) }
}

// Whether a name that the user wrote means this task, whose own name Linux may have cut short.
pub fn Task.is_called(self, name: Str) -> Bool {
  claim result == (@name == name or is_cut_from(@name, name))

  @name == name or @name == name.first_bytes(proc_text.max_name_bytes)
}

// A thread's counters at one moment.
pub data Reading {
  task: Task,
  started: Size,  // tells this thread from a later one that gets the same id
  at: MonotonicTime,
  is_running: Bool,  // on a processor, or queued for one
  sleeps: Size,
  cpu: Duration,
  queued: Duration,
}

// The time between two looks.
pub type Window = Duration where it > 0s

// These go from the most restless to the least.
pub table Activity | label: Str {
  never_sleeps     | "NEVER SLEEPS"
  busy             | "BUSY"
  wakes            | "wakes"
  quiet            | "quiet"
}

pub data Thread {
  process: Task,
  task: Task,
  window: Window,
  wakeups: Size,
  cpu: Duration,
  activity: Activity,
}

// A count of sleeps can't decide this alone, since it's 0 both for a thread that slept throughout
// and for one that never slept. Nor can CPU time, which a spinning thread may be starved of.
fn activity(before: Reading, after: Reading) -> Activity {
  has_slept = after.sleeps != before.sleeps
  if not has_slept and before.is_running and after.is_running { return :never_sleeps }

  // The second test finds a thread that woke during the sample and has been running since.
  cpu = after.cpu - before.cpu
  awake = cpu + (after.queued - before.queued)
  if awake * 2 > after.at - before.at or (not has_slept and after.is_running and cpu > 0s) {
    return :busy
  }

  if has_slept or before.is_running or after.is_running or cpu != 0s { :wakes } else { :quiet }
}

// Returns none if the readings are of two different threads that had the same id.
pub fn measure(process: Task, before: Reading, after: Reading) -> Thread? {
  require before.at < after.at
  claim (result is none) == (after.started != before.started or after.sleeps < before.sleeps)
  claim if result is some(thread) { thread.wakeups == after.sleeps - before.sleeps }
  claim if result is some(thread) {
    thread.process == process
      and thread.task == after.task
      and thread.window == after.at - before.at
  }

  // A thread is flagged exactly if it was running at both looks, with no sleep between them.
  claim if result is some(thread) {
    (thread.activity is :never_sleeps)
      == (before.is_running and after.is_running and after.sleeps == before.sleeps)
  }

  // A thread that showed any sign of running isn't quiet.
  claim if result is some(thread) and thread.activity is :quiet {
    not before.is_running
      and not after.is_running
      and after.cpu == before.cpu
      and after.sleeps == before.sleeps
  }

  // A thread that calls exec takes over the main thread's id and start, but keeps its own counters.
  if after.started != before.started or after.sleeps < before.sleeps { return none }
  Thread {
    process,
    task: after.task,
    window: after.at - before.at,
    wakeups: after.sleeps - before.sleeps,
    cpu: after.cpu - before.cpu,
    activity: activity(before, after),
  }
}

// Puts the most restless threads first.
pub fn ranked(threads: [Thread]) -> List<Thread> {
  claim is_permutation(result, threads)

  // Only quiet threads rank below a quiet one, and those that never sleep rank above all others.
  claim every low in 0..result.size {
    every high in 0..low {
      (result[high].activity is not :quiet or result[low].activity is :quiet)
        and (result[low].activity is not :never_sleeps or result[high].activity is :never_sleeps)
    }
  }

  threads.sorted_by(thread => (Int(thread.activity), -thread.wakeups))
}
