// Searches for beats: a few periods such that each timer can tick at a multiple of one, or near
// enough to share its ticks for the whole hour. A timer that does so adds no wakeups to those of
// its beat. The search is a heuristic, and the plan keeps to the tolerances whatever it returns.
import ./drift
import ./ticks { Period, Schedule, millisecond }
import ./tolerances { Ms }

// These bound the search's time. It starts with the fastest timers, where most can be saved, and a
// timer beyond its reach still joins a beat if it can.
const max_choices = 200
const max_trials = 2000  // for the first beat, and half as many for each later one
const max_compared = 24  // how many beats, and how many timers, a choice is weighed against
const max_searched_beats = 24

// A timer that may keep its period, or take any whole one from `low` to `high`.
pub data Flexible { period: Period, low: Ms, high: Ms }

pub fn Flexible.is_on(self, beat: Period) -> Bool {
  @period % beat == 0 or drift.cycles(@period, beat, ticks.hour)?.meeting.ticks == 1
}

// The longest allowed period that is on the beat.
pub fn Flexible.longest_on(self, beat: Period) -> Ms? {
  claim if result is some(ms) { @low <= ms <= @high }

  step_ms =
    drift.cycles(millisecond, beat, ticks.hour)?.meeting.ticks else (beat / beat.gcd(millisecond))
  ms = @high - @high % step_ms
  if ms >= @low { ms } else { none }
}

fn Flexible.can_join(self, beat: Period) -> Bool { @is_on(beat) or @longest_on(beat) is not none }

fn Flexible.longest(self) -> Period { max(@high * millisecond, @period) }

// The beats that this timer could set. The first of equally good ones is taken, so its own period
// comes first. A wide range is tried only at round numbers.
fn Flexible.choices(self) -> List<Period> {
  var step = 1
  while (@high - @low) / step > max_choices { step *= 10 }

  var periods: List<Period> = [@period], ms = @high - @high % step
  periods.push_unique(@high * millisecond)
  while ms >= @low {
    periods.push_unique(ms * millisecond)
    ms -= step
  }

  periods
}

// Adds beats in the simplest way: a timer that can't join one sets a new one, as slow as it may.
fn completed(take beats: List<Period>, timers: [Flexible]) -> List<Period> {
  for timer in timers {
    if not beats.any(beat => timer.can_join(beat)) { beats.push(timer.longest()) }
  }

  beats
}

// The wakeups in an hour that a beat adds to the others, if they all start together.
fn added_wakeups(beat: Period, others: [Period]) -> Int {
  // This gives the same answer, but the search asks so often that the shortcut matters.
  if not others.any(other => drift.drifts(beat, other)) {
    return ticks.count_unshared_ticks(beat, others, ticks.hour)
  }

  Schedule { period: beat }.estimate_wakeups_added_to(
    others.map(period => Schedule { period }),
    ticks.hour,
  )
}

// The wakeups in an hour that the timers add to the beats, if they're completed in the simplest
// way.
fn simple_cost(beats: [Period], timers: [Flexible]) -> Int {
  added = completed([], timers)
  var total = 0
  for at, beat in added { total += added_wakeups(beat, beats + added[..at]) }

  total
}

data Choice { beat: Period, cost: Int }

// Chooses the fastest timer's beat, by the wakeups in an hour that it and the next timers then add.
// It tries their choices too, as deep as `trials` allows, so with few timers it finds the best.
fn best_choice(beats: [Period], fastest: Flexible, next: [Flexible], trials: Int) -> Choice {
  choices = fastest.choices()
  trials_each = trials / choices.size
  var best = Choice { beat: fastest.period, cost: Int.max_value() }
  for beat in choices {
    var cost = added_wakeups(beat, beats)
    if cost >= best.cost { continue }
    left = next.filter(timer => not timer.can_join(beat))
    cost += if left.first() is some(first) and first.choices().size <= trials_each {
      best_choice(beats + [beat], first, left[1..], trials_each).cost
    } else {
      simple_cost(beats + [beat], left)
    }

    if cost < best.cost { best = Choice { beat, cost } }
  }

  best
}

pub fn search(fixed: [Period], flexible: [Flexible]) -> List<Period> {
  var beats = Set.of(fixed).keys()
  var waiting = Set.of(flexible).keys().sorted_by(timer => timer.longest())
  waiting.retain(timer => not beats.any(beat => timer.can_join(beat)))
  for round in 0..max_searched_beats {
    fastest = waiting.first() else break
    beats.sort()
    next = waiting[1..].first_items(max_compared)
    beat = best_choice(beats.first_items(max_compared), fastest, next, max_trials >> round).beat
    beats.push(beat)
    waiting.retain(timer => not timer.can_join(beat))
  }

  completed(beats, waiting)
}
