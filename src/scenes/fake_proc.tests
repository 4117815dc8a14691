// The fake /proc. A scene plays the kernel by writing these files on the simulated machine.
import server/scenarios { main_host, write_file }
import ../proc_text

// A process's threads have the ids from its own to the next hundred.
pub data FakeThread {
  process: Int = 100,
  id: Int,
  name: Text,
  state: Text = "S",
  sleeps: Int = 0,
  cpu_ticks: Int = 0,
  extra_micros: Int = 0,  // CPU time beyond those hundredths of a second
  queued_ms: Int = 0,
  started: Int = 500,
}

// Describes process 100. Its main thread sleeps throughout. The others have ids from 101, and each
// has a name and a count of sleeps.
pub fn threads_of(process: Str, others: [(Text, Int)]) -> List<FakeThread> {
  var threads: List<FakeThread> = [FakeThread { id: 100, name: process }]
  for at, (name, sleeps) in others { threads.push(FakeThread { id: 101 + at, name, sleeps }) }

  threads
}

fn FakeThread.stat(self) -> Text {
  "{@id} ({@name}) {@state} 1 1 1 0 -1 0 0 0 0 0 {@cpu_ticks} 0 0 0 20 0 1 0 {@started} 0\n"
}

pub fn put(thread: FakeThread) {
  status =
    "State:\t{thread.state}\nTgid:\t{thread.process}\nvoluntary_ctxt_switches:\t{thread.sleeps}\n"
  folder = "/proc/{thread.process}/task/{thread.id}"
  cpu_micros = thread.cpu_ticks * 10_000 + thread.extra_micros
  write_file("{folder}/stat", thread.stat())
  write_file("{folder}/status", status)
  write_file("{folder}/schedstat", "{cpu_micros * 1000} {thread.queued_ms * 1_000_000} 0\n")
  write_file("/proc/{thread.id}/status", status)
  if thread.id == thread.process { write_file("/proc/{thread.id}/stat", thread.stat()) }
}

// Sets the CPU time of all the threads that robot[100] has ever had.
pub fn put_process_cpu(cpu_ticks: Int) {
  write_file("/proc/100/stat", FakeThread { id: 100, name: "robot", cpu_ticks }.stat())
}

// What a kernel has in each thread's schedstat file.
pub type Schedstat = exact | zeros | missing

// Gives robot[100] thirty threads that are alike.
pub fn put_crowd(schedstat: Schedstat, sleeps: Int, cpu_micros: Int) {
  for id in 101..=130 {
    put(FakeThread { id, name: "t", sleeps, extra_micros: cpu_micros })
    match schedstat {
      :exact => {}
      :zeros => write_file("/proc/100/task/{id}/schedstat", "0 0 0\n")
      :missing => scenarios.remove_file("/proc/100/task/{id}/schedstat")
    }
  }
}

fn timespec(nanos: Int) -> Text { "({nanos / 1_000_000_000}, {nanos % 1_000_000_000})" }

fn fdinfo(interval: Int, remaining: Int, unread_ticks: Int = 0) -> Text {
  "ticks: {unread_ticks}\nit_value: {timespec(remaining)}\nit_interval: {timespec(interval)}\n"
}

fn fdinfo_path(fd: Int, thread: Int) -> Text {
  "/proc/{thread - thread % 100}/task/{thread}/fdinfo/{fd}"
}

// Gives a thread's process a timer, which runs while a sample is taken.
pub fn put_timer_in_nanos(fd: Int, interval: Int, remaining: Int, thread: Int = 100) {
  write_file(fdinfo_path(fd, thread), fdinfo(interval, remaining))
}

pub fn put_timer(fd: Int, interval_ms: Int, remaining_ms: Int, thread: Int = 100) {
  put_timer_in_nanos(fd, interval_ms * 1_000_000, remaining_ms * 1_000_000, thread)
}

// Gives a thread's process a timer that has ticked, and waits to be read.
pub fn put_unread_timer(fd: Int, interval_ms: Int, thread: Int = 100) {
  write_file(fdinfo_path(fd, thread), fdinfo(interval_ms * 1_000_000, 0, unread_ticks: 1))
}

// Gives robot[100] a timer that's due at each multiple of its period. As in Linux, it ticks once
// after it's read, and then waits to be read again.
pub fn put_timer_last_read(fd: Int, period_ms: Int, read_ms: Int, now_ms: Int) {
  remaining_ms = (read_ms.floor_div(period_ms) + 1) * period_ms - now_ms
  if remaining_ms > 0 {
    put_timer(fd, period_ms, remaining_ms)
  } else {
    put_unread_timer(fd, period_ms)
  }
}

// Makes a descriptor look like a watchdog that was last put off this long ago.
pub fn put_watchdog(fd: Int, interval_ms: Int, age_ms: Int) {
  put_timer(fd, interval_ms, interval_ms - age_ms)
}

pub fn close_timer(fd: Int) { scenarios.remove_file(fdinfo_path(fd, 100)) }

// Makes each periodic timer that's running look as it will this much later.
pub fn advance_timers(ms: Int) {
  main_host().edit_disk(disk => {
    for path in disk.files.keys().filter(path => path.contains("/fdinfo/")) {
      timer = proc_text.timer(disk.files[path]) else continue
      if timer.interval == 0 or timer.remaining == 0 { continue }
      left = timer.remaining - ms * 1_000_000
      remaining = if left > 0 { left } else { timer.interval - (-left) % timer.interval }
      disk.write_file(path, fdinfo(timer.interval, remaining))
    }
  })
}

// Makes this the one file or folder that may not be read.
pub fn deny(path: Str) {
  main_host().edit_disk(disk => { disk.denied = [path] })
}
