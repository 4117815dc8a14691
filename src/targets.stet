// Finds the processes that the command line names.
import io
import ./problems { Problem }
import ./proc_files { ids_in, live_thread, read_stat, read_status }
import ./threads { Task }

// /proc also answers to the id of any thread, and this returns that thread's process.
fn process_with_id(id: Size) -> Task? {
  process_id = (try read_status("/proc/{id}")).process_id
  Task { id: process_id, name: (try read_stat("/proc/{process_id}")).name }
}

fn processes_called(name: Str) -> List<Task> {
  var found = List<Task>()
  for id in ids_in("/proc") {
    // With hidepid=1, other users' processes are listed but can't be read.
    stat = (read_stat("/proc/{id}") catch io.Error { reason: :denied, .. } { none }) else continue
    process = Task { id, name: stat.name }
    if process.is_called(name) { found.push(process) }
  }

  found
}

// Finds the processes that the targets name, each once. A target is an id or a name.
pub fn find_processes(targets: [Text]) -> List<Task> {
  var found = Map<Size, Task>()
  for target in targets {
    processes: List<Task> = if target.parse_digits(10) is some(number)
        and Size.of(number) is some(id) {
      if process_with_id(id) is some(process) { [process] } else { [] }
    } else {
      processes_called(target)
    }

    running = processes.filter(process => live_thread(process) is not none)
    if running.is_empty() { fail Problem.no_process(target) }
    for process in running { found[process.id] = process }
  }

  found.values()
}
