// Proposes a period for each timer, and estimates what that saves.
import ./beats { Flexible }
import ./loops
import ./samples { Sample }
import ./ticks { Period, millisecond }
import ./timers { LeftOut, Timer }
import ./tolerances { Limit, Ms, Rule }

// `new_ms` is none for a timer that stays as it is.
pub data Proposal { timer: Timer, limit: Limit, new_ms: Ms? = none }

// The processor's wakeups in an hour.
pub data Estimate {
  now: Int,
  together: Int,  // with the same periods, if the timers all start together
  proposed: Int,  // with the proposed periods, if they all start together
}

pub data Plan { proposals: List<Proposal>, estimate: Estimate }

fn Proposal.period(self) -> Period {
  claim result == if @new_ms is some(ms) { ms * 1_000_000 } else { @timer.schedule.period }

  if @new_ms is some(ms) { ms * millisecond } else { @timer.schedule.period }
}

// What one timer's tolerances allow all the timers that have its period.
data Constraint { period: Period, limit: Limit }

// The timers that were left out get no proposal, but their tolerances hold for the others.
fn constraints_of(left_out: [LeftOut], rules: [Rule]) -> List<Constraint> {
  claim every timer in left_out {
    every period in timer.periods {
      result.has(Constraint { period, limit: tolerances.limit(rules, timer.with_period(period)) })
    }
  }

  left_out.flat_map(timer => timer.periods.map(period => {
    Constraint { period, limit: tolerances.limit(rules, timer.with_period(period)) }
  }))
}

fn Proposal.constraint(self) -> Constraint {
  Constraint { period: @timer.schedule.period, limit: @limit }
}

// How far all the timers with this period may move together, or none if one of them has to stay.
// They may be descriptors of one timer, which /proc doesn't show. Moving them as one costs no
// wakeups, since the strictest has to tick anyway.
fn flexible(constraints: [Constraint], period: Period) -> Flexible? {
  claim if result is some(shared) {
    every constraint in constraints {
      if constraint.period == period {
        constraint.limit is :between(low, high) and low <= shared.low and shared.high <= high
      }
    }
  }

  var shared = Flexible { period, low: 1, high: tolerances.max_ms }
  for constraint in constraints {
    if constraint.period != period { continue }
    :between(low, high) = constraint.limit else return none
    shared.low = max(shared.low, low)
    shared.high = min(shared.high, high)
  }

  shared
}

// A timer that's already on one of the beats is left alone, since moving it would save nothing.
fn new_period(constraints: [Constraint], period: Period, chosen: [Period]) -> Ms? {
  claim if result is some(ms) {
    every constraint in constraints {
      if constraint.period == period { constraint.limit.allows(ms) }
    }
  }

  timer = try flexible(constraints, period)
  if chosen.any(beat => timer.is_on(beat)) { return none }
  chosen.filter_map(beat => timer.longest_on(beat)).max()
}

// Whether a line says `critical`, but names no timer in the sample, periodic or left out.
pub spec fn is_unmatched_critical(rule: Rule, sample: Sample) -> Bool {
  rule.tolerance is :critical
    and not sample.timers.any(timer => tolerances.names(rule, timer))
    and not sample.left_out.any(timer => tolerances.names_left_out(rule, timer))
}

// Such a line may be meant for any of the timers: it may have a slip in it, or name a process that
// wasn't sampled and that shares its descriptors with one that was.
pub fn unmatched_critical(sample: Sample, rules: [Rule]) -> List<Rule> {
  claim result == rules.filter(rule => is_unmatched_critical(rule, sample))

  rules.filter(rule => {
    rule.tolerance is :critical
      and not sample.timers.any(timer => rule.applies_to(timer))
      and not sample.left_out.any(timer => rule.applies_to_left_out(timer))
  })
}

// The lines that name no periodic timer.
pub fn unused_rules(sample: Sample, rules: [Rule]) -> List<Rule> {
  rules.filter(rule => not sample.timers.any(timer => rule.applies_to(timer)))
}

// A loop's phase can't be read, so as the timers run now it counts as sharing no ticks.
fn present_wakeups(sample: Sample) -> ticks.Wakeups {
  spec one_hour = 3600 * 1_000_000_000
  claim result.together
    == ticks.aligned_wakeups(sample.timers.map(timer => timer.schedule.period), one_hour)
  claim if ticks.are_whole_ms(sample.timers.map(timer => timer.schedule.period)) {
    result.together
      == ticks.aligned_moments(sample.timers.map(timer => timer.schedule.period), one_hour)
  }

  claim result.now == max(
    ticks.phased_and_aligned_wakeups(
      sample.descriptors().map(timer => timer.schedule),
      one_hour,
    ).now + sample.threads.sum(thread => loops.wakeups_in_an_hour(thread, sample.timers)),
    result.together,
  )

  descriptors =
    ticks.phased_and_aligned_wakeups(sample.descriptors().map(timer => timer.schedule), ticks.hour)
  looping = sample.threads.sum(thread => loops.wakeups_in_an_hour(thread, sample.timers))

  // This count can take seconds, so it isn't made twice for the same timers.
  together = if sample.has_loops() {
    ticks.count_aligned_wakeups(sample.timers.map(timer => timer.schedule.period), ticks.hour)
  } else {
    descriptors.together
  }

  ticks.Wakeups { now: max(descriptors.now + looping, together), together }
}

pub fn propose(sample: Sample, rules: [Rule]) -> Plan {
  claim result.proposals.size == sample.timers.size
  claim every at in 0..sample.timers.size { result.proposals[at].timer == sample.timers[at] }
  claim every proposal in result.proposals {
    proposal.limit == tolerances.limit(rules, proposal.timer)
  }

  // Each new period is within every tolerance that was stated for its timer.
  claim every proposal in result.proposals {
    if proposal.new_ms is some(ms) { tolerances.is_permitted(rules, proposal.timer, ms) }
  }

  // A timer that any line calls critical isn't changed, whatever the other lines say.
  claim every proposal in result.proposals {
    every rule in rules {
      if rule.tolerance is :critical and tolerances.names(rule, proposal.timer) {
        proposal.new_ms is none
      }
    }
  }

  // Nothing is changed while a critical line names no timer.
  claim if rules.any(rule => is_unmatched_critical(rule, sample)) {
    result.proposals.all(proposal => proposal.new_ms is none)
      and result.estimate.proposed == result.estimate.together
  }

  // Two descriptors of one timer get one answer, so the claims above hold for the lines of both.
  claim every one in result.proposals {
    every other in result.proposals {
      if one.timer.schedule.period == other.timer.schedule.period { one.new_ms == other.new_ms }
    }
  }

  // The same goes for a timer that was left out.
  claim every proposal in result.proposals {
    every other in sample.left_out {
      if proposal.new_ms is some(ms) and other.periods.has(proposal.timer.schedule.period) {
        tolerances.is_permitted(rules, other.with_period(proposal.timer.schedule.period), ms)
      }
    }
  }

  // The estimates count every wakeup in an hour, and count it once.
  spec one_hour = 3600 * 1_000_000_000
  claim result.estimate.together
    == ticks.aligned_wakeups(sample.timers.map(timer => timer.schedule.period), one_hour)
  claim result.estimate.proposed
    == ticks.aligned_wakeups(result.proposals.map(proposal => proposal.period()), one_hour)

  // Among whole milliseconds, that's each moment at which a timer ticks.
  claim if ticks.are_whole_ms(sample.timers.map(timer => timer.schedule.period)) {
    result.estimate.together
        == ticks.aligned_moments(sample.timers.map(timer => timer.schedule.period), one_hour)
      and result.estimate.proposed
        == ticks.aligned_moments(result.proposals.map(proposal => proposal.period()), one_hour)
  }

  // Following the proposal never wakes the processor more often than starting together would.
  claim if sample.timers.all(timer => timer.schedule.period > 50_000) {
    ticks.aligned_wakeup_times(result.proposals.map(proposal => proposal.period()), one_hour).size
      <= ticks.aligned_wakeup_times(
        sample.timers.map(timer => timer.schedule.period),
        one_hour,
      ).size
  }

  // The saving is against the timers as they run now. It's never negative, and a change adds to it.
  claim result.estimate.now == max(
    ticks.phased_and_aligned_wakeups(
      sample.descriptors().map(timer => timer.schedule),
      one_hour,
    ).now + sample.threads.sum(thread => loops.wakeups_in_an_hour(thread, sample.timers)),
    result.estimate.together,
  )
  claim result.estimate.proposed <= result.estimate.together <= result.estimate.now
  claim if result.proposals.any(proposal => proposal.new_ms is not none) {
    result.estimate.proposed < result.estimate.together
  }

  kept = sample.timers.map(timer => Proposal { timer, limit: tolerances.limit(rules, timer) })
  constraints = kept.map(proposal => proposal.constraint()) + constraints_of(sample.left_out, rules)
  periods = sample.timers.map(timer => timer.schedule.period)
  fixed = periods.filter(period => flexible(constraints, period) is none)
  chosen = beats.search(fixed, periods.filter_map(period => flexible(constraints, period)))
  moved = kept.map(proposal => Proposal {
    ..proposal,
    new_ms: new_period(constraints, proposal.timer.schedule.period, chosen),
  })

  ticks.Wakeups { now, together } = present_wakeups(sample)
  proposed = ticks.count_aligned_wakeups(moved.map(proposal => proposal.period()), ticks.hour)
  if proposed < together and unmatched_critical(sample, rules).is_empty() {
    Plan { proposals: moved, estimate: Estimate { now, together, proposed } }
  } else {
    Plan { proposals: kept, estimate: Estimate { now, together, proposed: together } }
  }
}
