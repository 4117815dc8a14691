// Divides each thread's wakeups between its loops and its process's descriptors.
import ./loops
import ./matching { Match }
import ./samples { Sample }
import ./threads { Thread }
import ./timers { Timer }

// Loops go first, so each match's thread has only the wakeups that its loops leave.
pub fn matches_in(sample: Sample) -> List<Match> {
  claim result.size == sample.threads.size
  claim every at, thread in sample.threads {
    result[at].thread == Thread { ..thread, wakeups: result[at].thread.wakeups }
      and result[at].thread.wakeups + loops.explained(thread, sample.timers) == thread.wakeups
  }

  // Only descriptors explain the rest, each in one thread at most.
  claim every timer: Timer {
    matching.times_given(result, timer)
      <= if timer.source is :descriptor(_) { sample.timers.count_of(timer) } else { 0 }
  }

  remaining = sample.threads.map(thread => Thread {
    ..thread,
    wakeups: thread.wakeups - loops.explained(thread, sample.timers),
  })

  matching.match_timers(remaining, sample.descriptors())
}
