// What a sample found. The sampler makes one, and the plan and the report work from it alone.
import ./threads { Remainder, Task, Thread }
import ./timers { LeftOut, Timer }

// A thread that was there at only one of the looks, so that its wakeups can't be counted.
pub data Unmeasured { process: Task, task: Task, change: Change }

pub type Change = started | ended

pub data Sample {
  processes: List<Task>,
  threads: List<Thread> = [],
  unmeasured: List<Unmeasured> = [],
  remainders: List<Remainder> = [],
  timers: List<Timer> = [],  // the periodic ones
  left_out: List<LeftOut> = [],
  hidden: List<Task> = [],  // the processes whose descriptors this user may not read
}

// The periodic timers that aren't loops.
pub fn Sample.descriptors(self) -> List<Timer> {
  claim result == @timers.filter(timer => timer.source is not :loop_in(_, _))

  @timers.filter(timer => timer.source is :descriptor(_))
}

pub fn Sample.has_loops(self) -> Bool { @timers.any(timer => timer.source is :loop_in(_, _)) }
