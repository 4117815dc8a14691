// After the sample, watches the timers that a look found unread, to see whether they're read in
// time.
import io
import random
import ./looks { Series, pause }
import ./proc_files { live_thread, read_timer }
import ./threads { Task }
import ./timers

// The timers that were found unread are watched for this long, all at once. It has to stay short of
// the 2 seconds that this may add to a run.
const watch_length = 1500ms

// A descriptor that a look found unread, and its readings from after the sample.
pub data Watched { process: Task, thread: Size, fd: Size, readings: List<timers.Reading> = [] }

fn found_unread(series: Series) -> List<Watched> {
  fds = Set.of(series.looks.filter_map(look => look.timers?.unread.keys()).flat_map(each => each))
  if fds.is_empty() { return [] }
  thread = live_thread(series.process) else return []
  fds.map(fd => Watched { process: series.process, thread, fd })
}

// Returns at once if there are none.
pub fn unread_timers(all: [Series]) -> List<Watched> {
  end = Clock.monotonic() + watch_length
  var unread = all.flat_map(found_unread), rng = random.new(0)
  while not unread.is_empty() {
    for edit timer in unread {
      if Clock.monotonic() >= end { return unread }
      fdinfo: Path = "/proc/{timer.process.id}/task/{timer.thread}/fdinfo"
      reading = read_timer(fdinfo, timer.fd) catch io.Error { reason: :denied, .. } { none }
      if reading is some(found) { timer.readings.push(found) }
    }

    // The pauses vary, so that the readings fall all over each timer's period.
    pause(1ms * (1 + rng.below(3)))
  }

  unread
}
