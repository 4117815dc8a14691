// Works out what a thread did between two looks at it.
import ./proc_text

// A process or a thread.
pub data Task { id: Size, name: Text }

// Whether a name that the user wrote means this task, whose own name Linux may have cut short.
pub fn Task.is_called(self, name: Str) -> Bool {
  @name == name or @name == name.first_bytes(proc_text.max_name_bytes)
}

// A thread's counters at one moment.
pub data Reading {
  task: Task,
  started: Size,  // tells this thread from a later one that gets the same id
  at: MonotonicTime,
  is_running: Bool,  // on a processor, or queued for one
  sleeps: Size,
  cpu: Duration,
  queued: Duration,
}

// The time between two looks.
pub type Window = Duration where it > 0s

pub data Thread { process: Task, task: Task, window: Window, wakeups: Size, cpu: Duration }

// Returns none if the readings are of two different threads that had the same id.
pub fn measure(process: Task, before: Reading, after: Reading) -> Thread? {
  require before.at < after.at
  claim (result is none) == (after.started != before.started or after.sleeps < before.sleeps)
  claim if result is some(thread) { thread.wakeups == after.sleeps - before.sleeps }

  // A thread that calls exec takes over the main thread's id and start, but keeps its own counters.
  if after.started != before.started or after.sleeps < before.sleeps { return none }
  Thread {
    process,
    task: after.task,
    window: after.at - before.at,
    wakeups: after.sleeps - before.sleeps,
    cpu: after.cpu - before.cpu,
  }
}
