// Proposes a period for each timer, and estimates what that saves.
import ./beats { Flexible }
import ./ticks { Period, millisecond }
import ./timers { Timer }
import ./tolerances { Limit, Ms, Rule }

// `new_ms` is none for a timer that stays as it is.
pub data Proposal { timer: Timer, limit: Limit, new_ms: Ms? = none }

// The processor's wakeups in an hour.
pub data Estimate {
  now: Int,
  together: Int,  // with the same periods, if the timers all start together
  proposed: Int,  // with the proposed periods, if they all start together
}

pub data Plan { proposals: List<Proposal>, estimate: Estimate }

fn Proposal.period(self) -> Period {
  if @new_ms is some(ms) { ms * millisecond } else { @timer.schedule.period }
}

fn Proposal.flexible(self) -> Flexible? {
  :between(low, high) = @limit else return none
  Flexible { period: @timer.schedule.period, low, high }
}

// A timer that's already on one of the beats is left alone, since moving it would save nothing.
fn Proposal.moved_onto(self, chosen: [Period]) -> Proposal {
  claim result.timer == @timer and result.limit == @limit
  claim result.new_ms == @new_ms or result.new_ms is some(ms) and @limit.allows(ms)

  timer = @flexible() else return self
  if chosen.any(beat => timer.is_on(beat)) { return self }
  longest = chosen.filter_map(beat => timer.longest_on(beat)).max() else return self
  Proposal { ..self, new_ms: longest }
}

fn wakeups_together(proposals: [Proposal]) -> Int {
  ticks.wakeups_together(proposals.map(proposal => proposal.period()), ticks.hour)
}

pub fn propose(timers: [Timer], rules: [Rule]) -> Plan {
  claim result.proposals.size == timers.size
  claim every at in 0..timers.size { result.proposals[at].timer == timers[at] }

  // Each new period is within every tolerance that was stated for its timer.
  claim every proposal in result.proposals {
    if proposal.new_ms is some(ms) { tolerances.is_permitted(rules, proposal.timer, ms) }
  }

  // A timer that any line calls critical isn't changed, whatever the other lines say.
  claim every proposal in result.proposals {
    every rule in rules {
      if rule.tolerance is :critical and tolerances.names(rule, proposal.timer) {
        proposal.new_ms is none
      }
    }
  }

  // The estimate is of the periods that are proposed, and a change has to lower it.
  claim result.estimate.proposed == wakeups_together(result.proposals)
  claim result.estimate.proposed <= result.estimate.together
  claim if result.proposals.any(proposal => proposal.new_ms is not none) {
    result.estimate.proposed < result.estimate.together
  }

  kept = timers.map(timer => Proposal { timer, limit: tolerances.limit(rules, timer) })
  fixed = kept.filter(proposal => proposal.flexible() is none).map(proposal => proposal.period())
  chosen = beats.search(fixed, kept.filter_map(proposal => proposal.flexible()))
  moved = kept.map(proposal => proposal.moved_onto(chosen))

  now = ticks.wakeups(timers.map(timer => timer.schedule), ticks.hour)
  together = wakeups_together(kept)
  proposed = wakeups_together(moved)
  if proposed < together {
    Plan { proposals: moved, estimate: Estimate { now, together, proposed } }
  } else {
    Plan { proposals: kept, estimate: Estimate { now, together, proposed: together } }
  }
}
