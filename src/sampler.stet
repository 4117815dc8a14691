// Takes a sample: has the processes looked at and their unread timers watched, and then puts
// together what that showed.
import ./looks { Look, Series }
import ./loops
import ./samples { Sample, Unmeasured }
import ./threads { CpuTimes, Remainder, Task, Thread, Window }
import ./timers { LeftOut }
import ./tolerances { Rule }
import ./watch { Watched }

// The threads of one process that were seen at either end of the sample.
data SeenThreads { measured: List<Thread> = [], unmeasured: List<Unmeasured> = [] }

spec fn SeenThreads.lists(self, task: Task) -> Bool {
  @measured.any(thread => thread.task == task) or @unmeasured.any(thread => thread.task == task)
}

fn threads_of(process: Task, first: Look, last: Look) -> SeenThreads {
  // No thread that was seen is dropped: it's measured from its own two readings, or said not to be.
  claim every id, before in first.threads {
    result.unmeasured.any(thread => thread.task == before.task)
      or last.threads.get(id) is some(after)
        and before.at < after.at
        and threads.measure(process, before, after) is some(thread)
        and result.measured.has(thread)
  }

  claim every _, after in last.threads { result.lists(after.task) }

  var seen = SeenThreads {}, measured_ids = Set<Size>()
  for id, before in first.threads {
    invariant every each, after in last.threads {
      not measured_ids.has(each) or seen.measured.any(thread => thread.task == after.task)
    }

    if last.threads.get(id) is some(after)
        and threads.measure(process, before, after) is some(thread) {
      seen.measured.push(thread)
      measured_ids.add(id)
    } else {
      seen.unmeasured.push(Unmeasured { process, task: before.task, change: :ended })
    }
  }

  for id, after in last.threads {
    if not measured_ids.has(id) {
      seen.unmeasured.push(Unmeasured { process, task: after.task, change: :started })
    }
  }

  seen
}

fn remainder_of(series: Series, seen: SeenThreads, length: Window) -> Remainder? {
  before = try series.first().cpu
  times = series.looks
    .filter_map(look => look.cpu)
    .filter(cpu => cpu.process.started == before.process.started)
  latest = times.last() else panic("the first look saw the process")

  // Linux forgets a process that has ended. What it was last seen to have used stands for the
  // sample.
  after = if times.size == series.looks.size {
    latest
  } else {
    CpuTimes { ..latest, at: before.at + length }
  }

  threads.remainder(series.process, before, after, seen.measured, not seen.unmeasured.is_empty())
}

// Returns the numbers of the descriptors that were left out.
fn add_descriptors(edit sample: Sample, series: Series, unread: [Watched]) -> List<Size> {
  Series { process, began_micros, looks } = series
  if looks.any(look => look.timers is none) {
    sample.hidden.push(process)
    return []
  }

  var left_out_fds = List<Size>()
  for fd in Set.of(looks.filter_map(look => look.timers?.readings.keys()).flat_map(fds => fds)) {
    readings = looks.map(look => look.timers?.readings.get(fd))
    watched = unread.first_where(timer => timer.fd == fd and timer.process == process)?.readings
    match timers.behavior(process, fd, began_micros, readings, watched else []) {
      :steady(timer) => sample.timers.push(timer)
      :left_out(reason) => {
        periods = Set.of(readings.filter_map(reading => reading?.period())).keys()
        sample.left_out.push(LeftOut { process, source: :descriptor(fd), periods, reason })
        left_out_fds.push(fd)
      }
      :unused => {}
    }
  }

  left_out_fds
}

fn add_loops(edit sample: Sample, thread: Thread, drivers: [Size], rules: [Rule]) {
  // The loops become periodic timers just if the sample bears them out, and none is dropped.
  spec stated = loops.declared(thread, rules)
  spec added = loops.as_timers(thread, drivers, stated)
  claim if loops.bears_out(thread, stated) {
    sample.timers == old sample.timers + added and sample.left_out == old sample.left_out
  } else {
    loops.refusal(thread, stated) is some(why)
      and sample.left_out == old sample.left_out + added.map(timer => timer.left_out(why))
      and sample.timers == old sample.timers
  }

  periods = loops.declared(thread, rules)
  declared = loops.as_timers(thread, drivers, periods)
  if loops.refusal(thread, periods) is some(reason) {
    sample.left_out.append(declared.map(timer => timer.left_out(reason)))
  } else {
    sample.timers.append(declared)
  }
}

fn add_process(
  edit sample: Sample,
  series: Series,
  unread: [Watched],
  length: Window,
  rules: [Rule],
) {
  // The sample keeps the threads that it had, and gets all of this process's.
  spec added = threads_of(series.process, series.first(), series.last())
  claim sample.threads == old sample.threads + added.measured
  claim sample.unmeasured == old sample.unmeasured + added.unmeasured

  seen = threads_of(series.process, series.first(), series.last())
  sample.threads.extend(seen.measured)
  sample.unmeasured.extend(seen.unmeasured)
  if remainder_of(series, seen, length) is some(rest) { sample.remainders.push(rest) }

  left_out_fds = add_descriptors(edit sample, series, unread)
  for thread in seen.measured { add_loops(edit sample, thread, left_out_fds, rules) }
}

pub fn take_sample(processes: [Task], length: Window, rules: [Rule]) -> Sample {
  all = looks.take_all(processes, length)
  unread = watch.unread_timers(all)
  var sample = Sample { processes: copy processes }
  for series in all { add_process(edit sample, series, unread, length, rules) }

  sample
}
