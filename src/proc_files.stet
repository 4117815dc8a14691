// Reads the files and folders of /proc, any of which may go at any moment. proc_text parses them.
import io
import ./problems { Problem }
import ./proc_text
import ./threads { Reading, Task }
import ./timers

// Lists the numbered entries of a folder in order. A folder that has gone has none.
pub fn ids_in(folder: Path) -> List<Size> {
  names = io.list_names(folder) catch e {
    if e.reason is not :missing and io.exists(folder) { fail e }
    return []
  }

  names.filter_map(name => Size.of(try name.parse_digits(10))).sorted()
}

// Returns none if the file isn't there. A task that ends in the middle of a read gives other errors
// than `missing`, so those are told apart by looking again.
fn read_if_there(file: Path) -> List<u8>? {
  io.read(file) catch e {
    if e.reason is not :missing and io.exists(file) { fail e }
    return none
  }
}

pub fn read_stat(folder: Path) -> proc_text.Stat? {
  text = try read_if_there("{folder}/stat")
  proc_text.stat(text) else fail Problem.unknown_format("{folder}/stat")
}

pub fn read_status(folder: Path) -> proc_text.Status? {
  text = try read_if_there("{folder}/status")
  proc_text.status(text) else fail Problem.unknown_format("{folder}/status")
}

// A kernel may be built without this file. Then only CPU time shows that a thread was awake.
pub fn read_schedstat(folder: Path) -> proc_text.Schedstat? {
  text = try read_if_there("{folder}/schedstat")
  proc_text.schedstat(text) else fail Problem.unknown_format("{folder}/schedstat")
}

pub fn read_thread(process: Task, id: Size) -> Reading? {
  folder: Path = "/proc/{process.id}/task/{id}"
  queued = read_schedstat(folder)?.queued else 0s
  stat = try read_stat(folder)
  status = try read_status(folder)
  if status.state is :dead { return none }
  Reading {
    task: Task { id, name: stat.name },
    started: stat.started,
    at: Clock.monotonic(),
    is_running: status.state is :running,
    sleeps: status.sleeps,
    cpu: stat.cpu,
    queued,
  }
}

// A process that has ended stays in /proc until its parent collects it, but has no live thread. The
// main thread comes first, as the least likely to end while it's being read.
pub fn live_thread(process: Task) -> Size? {
  if read_thread(process, process.id) is not none { return process.id }
  ids_in("/proc/{process.id}/task").first_where(id => read_thread(process, id) is not none)
}

// Returns none if the descriptor is closed, or isn't a timer.
pub fn read_timer(fdinfo: Path, fd: Size) -> timers.Reading? {
  from_micros = Clock.monotonic_micros()
  text = try read_if_there("{fdinfo}/{fd}")
  to_micros = Clock.monotonic_micros()
  if not proc_text.is_timer(text) { return none }
  info = proc_text.timer(text) else fail Problem.unknown_format("{fdinfo}/{fd}")
  timers.Reading { info, from_micros, to_micros }
}
