// Matches threads to the timers that wake them. Linux doesn't record what woke a thread, so this
// compares each thread's wakeups with the ticks of the timers in its process.
import ./threads { Thread }
import ./ticks { Schedule }
import ./timers { Timer }

// A count agrees with some timers if it's within one part in this many of their ticks.
const agreement = 50

// A thread that's slow to handle its timers may miss up to one tick in this many.
const max_miss = 10

// The wakeups that some timers would cause in a sample. It's a range, since each timer may tick
// once more or less, depending on where the sample began.
data Expected { least: Size = 0, most: Size = 0 }

// The most ticks that the timers can have while a thread is sampled, wherever the sample begins.
pub spec fn most_ticks(thread: Thread, timers: [Timer]) -> Int {
  timers.sum(timer => thread.window.micros() * 1000 / timer.schedule.period + 1)
}

// How many of the timers have a period that isn't a multiple of an earlier one's.
pub spec fn beat_count(timers: [Timer]) -> Int {
  decreases timers.size

  last = timers.last() else return 0
  rest = timers[..timers.size - 1]
  beat_count(rest) + Int(rest.all(other => last.schedule.period % other.schedule.period != 0))
}

// The most ticks for timers that are all in step, whose shared ticks wake the thread once.
pub spec fn most_ticks_in_step(thread: Thread, timers: [Timer]) -> Int {
  ticks.aligned_moments_of(timers.map(timer => timer.schedule), thread.window.micros() * 1000)
    + beat_count(timers)
}

pub spec fn all_in_step(timers: [Timer]) -> Bool {
  ticks.keep_in_step(timers.map(timer => timer.schedule))
}

pub spec fn none_in_step(timers: [Timer]) -> Bool {
  every later in 0..timers.size {
    every earlier in 0..later {
      not timers[later].schedule.is_in_step_with(timers[earlier].schedule)
    }
  }
}

// A thread, and the timers that are taken to wake it.
pub type Match {
  pub readonly thread: Thread,
  pub readonly timers: List<Timer> = [],
  pub readonly is_ambiguous: Bool = false,  // another thread's rate fits the same timers
  leaders: List<Schedule> = [],             // the timers that don't just follow an earlier leader
  expected: Expected = Expected {},
}
  claim ticks.are_leaders_of(@leaders, @timers.map(timer => timer.schedule))
  claim every timer in @timers { timer.process.id == @thread.process.id and timer.has_ticked }
  claim @expected.most <= most_ticks(@thread, @timers)
  claim if none_in_step(@timers) { @expected.most == most_ticks(@thread, @timers) }
  claim if all_in_step(@timers) { @expected.most == most_ticks_in_step(@thread, @timers) }

pub fn Match.unexplained(self) -> Int {
  claim 0 <= result <= @thread.wakeups
  claim if @timers.is_empty() { result == @thread.wakeups }

  // Timers explain no more wakeups than they have ticks.
  claim @thread.wakeups - result <= most_ticks(@thread, @timers)

  // They explain just that many, unless they drift, or some are in step and others aren't.
  claim if none_in_step(@timers) {
    result == max(@thread.wakeups - most_ticks(@thread, @timers), 0)
  }

  claim if all_in_step(@timers) {
    result == max(@thread.wakeups - most_ticks_in_step(@thread, @timers), 0)
  }

  max(@thread.wakeups - @expected.most, 0)
}

// How many threads a timer has been given to.
pub spec fn times_given(matches: [Match], timer: Timer) -> Int {
  matches.sum(each => each.timers.count_of(timer))
}

// How far a thread's wakeups are from the range.
fn Expected.gap(self, thread: Thread) -> Int {
  max(max(@least - thread.wakeups, thread.wakeups - @most), 0)
}

fn margin(thread: Thread) -> Int { 1 + thread.wakeups / agreement }

fn Expected.agrees_with(self, thread: Thread) -> Bool { @gap(thread) <= margin(thread) }

fn Match.covers(self, timer: Timer) -> Bool {
  @leaders.any(leader => timer.schedule.follows(leader))
}

// What to expect of this thread if the timer woke it too, or none if the timer can't have.
fn Match.expected_with(self, timer: Timer) -> Expected? {
  if timer.process.id != @thread.process.id or @thread.wakeups == 0 or not timer.has_ticked {
    return none
  }

  if @covers(timer) { return @expected }

  // A run of close ticks may keep a thread awake to its end, or wake it for each of the leaders.
  span = @thread.window.micros() * 1000
  schedules = @timers.map(other => other.schedule)
  added = timer.schedule.estimate_wakeups_added_to(@leaders, span)

  // With thousands of timers, these counts take most of the report's time, so none is made twice.
  least_added = if schedules == @leaders {
    added
  } else {
    timer.schedule.estimate_wakeups_added_to(schedules, span)
  }

  Expected { least: @expected.least + least_added, most: @expected.most + added + 1 }
}

fn Match.add(edit self, timer: Timer, expected: Expected) {
  proved require @expected_with(timer) == expected
  claim @thread == old @thread and @timers == old @timers + [timer]

  // The count was made against the leaders, and the claims are about all the timers.
  proof ticks.leaders_stand_for_all(
    @leaders,
    @timers.map(each => each.schedule),
    timer.schedule,
    @thread.window.micros() * 1000,
  )
  spec schedules = @timers.map(each => each.schedule)
  prove (@timers + [timer]).map(each => each.schedule) == schedules + [timer.schedule]
  prove if all_in_step(@timers + [timer]) { all_in_step(@timers) }
  prove if all_in_step(@timers + [timer]) {
    beat_count(@timers + [timer]) == beat_count(@timers) + Int(not @covers(timer))
  }

  if not @covers(timer) { @leaders.push(timer.schedule) }
  @expected = expected
  @timers.push(timer)
  prove ticks.are_leaders_of(@leaders, schedules + [timer.schedule])
}

// How badly the timer fits as all that wakes a thread. It's none if it doesn't fit at all.
fn Match.misfit_alone(self, timer: Timer) -> (Int, Int)? {
  if not @timers.is_empty() { return none }
  expected = try @expected_with(timer)
  if not expected.agrees_with(@thread) { return none }
  (expected.gap(@thread), (@thread.wakeups - expected.least).abs())
}

// How badly the timer fits as one of the things that wake a thread. A thread that's then explained
// in full comes before one that's explained in part, so that a guess doesn't hide other wakeups.
fn Match.misfit_as_part(self, timer: Timer) -> (Int, Int)? {
  expected = try @expected_with(timer)
  gap = expected.gap(@thread)
  gain = @expected.gap(@thread) - gap
  agrees = expected.agrees_with(@thread)
  if agrees and gain >= 0 { return (0, -gain) }
  is_near = expected.least - @thread.wakeups <= expected.least / max_miss
  if @unexplained() > 0 and gain >= 0 and is_near { return (1, gap) }
  if agrees or expected.least == @expected.least { (2, -gain) } else { none }
}

// Gives each timer to the thread that it fits best, and returns those that fit none.
fn give_to_best(
  edit matches: List<Match>,
  timers: [Timer],
  misfit: fn(Match, Timer) -> (Int, Int)?,
) -> List<Timer> {
  claim matches.size == old matches.size
  claim every at in 0..matches.size { matches[at].thread == (old matches)[at].thread }
  claim every timer: Timer {
    times_given(matches, timer) + result.count_of(timer)
      == times_given(old matches, timer) + timers.count_of(timer)
  }

  var left = List<Timer>()
  for done, timer in timers {
    // Each timer so far has gone to one thread, or is left.
    invariant every each: Timer {
      times_given(matches, each) + left.count_of(each)
        == times_given(old matches, each) + timers[..done].count_of(each)
    }

    var best: ((Int, Int), Size)? = none
    for at, candidate in matches {
      score = misfit(candidate, timer) else continue
      if best is not some((best_score, _)) or score < best_score { best = (score, at) }
    }

    if best is some((_, at)) {
      expected =
        matches[at].expected_with(timer) else panic("a timer that fits may wake the thread")
      matches[at].add(timer, expected)
    } else {
      left.push(timer)
    }
  }

  left
}

// Takes several of the timers for a thread that has none, if together they agree with its wakeups.
fn Match.take_group(edit self, edit timers: List<Timer>) {
  claim @thread == old @thread
  claim every timer: Timer {
    @timers.count_of(timer) + timers.count_of(timer)
      <= (old @timers).count_of(timer) + (old timers).count_of(timer)
  }

  if not @timers.is_empty() { return }
  var trial = Match { thread: copy @thread }
  for done, timer in timers {
    invariant every each: Timer { trial.timers.count_of(each) <= timers[..done].count_of(each) }

    expected = trial.expected_with(timer) else continue
    if trial.expected.gap(@thread) == 0 { break }
    if trial.expected.least < expected.least <= @thread.wakeups + margin(@thread) {
      trial.add(timer, expected)
    }
  }

  if not trial.expected.agrees_with(@thread) { return }
  timers.retain(timer => not trial.timers.has(timer))
  self = trial
}

fn Match.could_swap_with(self, other: Match) -> Bool {
  not @timers.is_empty()
    and other.thread.process.id == @thread.process.id
    and other.thread.task.id != @thread.task.id
    and other.thread.wakeups > 0
    and @expected.agrees_with(other.thread)
}

// Returns a match for each thread, in the same order.
pub fn match_timers(threads: [Thread], timers: [Timer]) -> List<Match> {
  claim result.size == threads.size
  claim every at in 0..threads.size { result[at].thread == threads[at] }

  // A timer goes to one thread at most, and none is made up.
  claim every timer: Timer { times_given(result, timer) <= timers.count_of(timer) }

  // The simplest explanations go first: one timer, then several, then timers and something else.
  var matches = threads.map(thread => Match { thread })
  fastest_first = timers.sorted_by(timer => (timer.schedule.period, timer.schedule.phase))
  var left = give_to_best(edit matches, fastest_first, (each, timer) => each.misfit_alone(timer))

  // A thread with few wakeups has the fewest groups to choose from.
  for at in List.filled_by(threads.size, at => at).sorted_by(at => threads[at].wakeups) {
    invariant every timer: Timer {
      times_given(matches, timer) + left.count_of(timer) <= timers.count_of(timer)
    }

    matches[at].take_group(edit left)
  }

  _ = give_to_best(edit matches, left, (each, timer) => each.misfit_as_part(timer))

  matches.map(each => Match {
    ..each,
    is_ambiguous: matches.any(other => each.could_swap_with(other) or other.could_swap_with(each)),
  })
}
