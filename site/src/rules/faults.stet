// The rule on faults. A fault is a stretch of a stage that would call for a retreat by itself, even
// if the totals don't. It's a counted fault or an uncounted one, by the periods that it's in, and
// each kind has a file that finds it.
//
// After a fault, a method is worsening until its counted sign-ins since then pass the stage by
// themselves. The finding on just those sign-ins is its recount.
import ./counted_faults
import ./evidence { Sample, waited }
import ./period { Method }
import ./recent
import ./trial { Trial }
import ./uncounted_faults
import ./verdict { Finding, examine, is_within_both_ways, risk }

// The recount of each method that's worsening.
pub fn worsening(trial: Trial) -> List<Finding> {
  claim every method: Method {
    result.any(it => it.method == method)
      == ((recount_after_counted(trial, method) is some(it) and not it.passes())
        or recount_after_uncounted(trial, method) is not none)
  }

  claim if result.is_empty() { has_minimum_since_faults(trial) }

  var found = List<Finding>()
  for i, method in Method.all {
    invariant every other: Method {
      if found.is_empty() and Int(other) < i { method_has_minimum_since_uncounted(trial, other) }
    }

    after_counted = recount_after_counted(trial, method)
    after_uncounted = recount_after_uncounted(trial, method)
    if further_from_passing(after_counted, after_uncounted) is some(it) { found.push(it) }
  }

  found
}

fn further_from_passing(a: Finding?, b: Finding?) -> Finding? {
  claim if a is some(it) and not it.passes() {
    result is not none and (identical(result, a) or identical(result, b))
  } else {
    identical(result, b)
  }

  if a is some(it) and not it.passes() and it.shortfall() >= (b?.shortfall() else 0) {
    a
  } else {
    b
  }
}

// The methods that are worsening from an uncounted fault, which the board warns of.
pub fn with_uncounted_fault(trial: Trial) -> List<Method> {
  Method.all.filter(method => recount_after_uncounted(trial, method) is not none)
}

// Judges a method on just the periods since its latest counted fault, if it has had one.
fn recount_after_counted(trial: Trial, method: Method) -> Finding? {
  claim if counted_faults.latest(trial, method) is some(fault) {
    result is some(it)
      and it.method == method
      and it.passes()
        == (trial.has_minimum_from(fault.end, method)
          and is_within_both_ways(
            evidence.sample(trial.periods[fault.end..], trial.since, method),
            trial.standard,
          ))
  } else {
    result is none
  }

  claim every fault in recent.windows(trial.periods, method) {
    if counted_faults.is_fault(fault, trial, method)
        and not trial.has_minimum_from(fault.end, method) {
      result is some(it) and not it.passes()
    }
  }

  latest = try counted_faults.latest(trial, method)

  // The wait since an earlier fault is at least as long.
  prove every earlier in 0..=latest.end {
    waited(trial.periods[earlier..], trial.since, method)
      >= waited(trial.periods[latest.end..], trial.since, method)
  }

  examine(evidence.sample(trial.periods[latest.end..], trial.since, method), method, trial)
}

// Judges a method on just the periods since its latest uncounted fault that isn't cleared, if any.
// One stays cleared if that was done before a counted fault, which has its own recount.
fn recount_after_uncounted(trial: Trial, method: Method) -> Finding? {
  claim if result is some(it) { it.method == method and not it.passes() }
  claim if result is none {
    every start in uncounted_faults.ends(trial, method) { trial.has_minimum_from(start, method) }
  }

  claim if result is none { method_has_minimum_since_uncounted(trial, method) }

  ends = uncounted_faults.ends(trial, method)
  if ends.is_empty() { return none }

  totals = evidence.running_totals(trial.periods, trial.since, method)
  counted_end = counted_faults.latest(trial, method)?.end else 0
  for i, start in reverse ends {
    invariant every later in ends[i..] { trial.has_minimum_from(later, method) }

    prove every end in start..=trial.periods.size {
      waited(trial.periods[start..end], trial.since, method)
        <= waited(trial.periods[start..], trial.since, method)
    }

    finding = examine(totals[trial.periods.size].minus(totals[start]), method, trial)
    if finding.passes() { continue }
    was_cleared = start < counted_end and totals[start..counted_end].any(total => {
      examine(total.minus(totals[start]), method, trial).passes()
    })

    if not was_cleared { return finding }
  }

  none
}

// No fault of either kind is cleared by time alone.
pub spec fn has_minimum_since_faults(trial: Trial) -> Bool {
  opaque
  has_minimum_since_counted(trial) and has_minimum_since_uncounted(trial)
}

// However long ago a method had a counted fault, it has had its whole minimum of successes since.
spec fn has_minimum_since_counted(trial: Trial) -> Bool {
  opaque
  every method: Method {
    every fault in recent.windows(trial.periods, method) {
      if counted_faults.is_fault(fault, trial, method) { trial.has_minimum_from(fault.end, method) }
    }
  }
}

// However long ago an uncounted period was a fault by itself, and whatever other uncounted periods
// there are, its method has had its whole minimum of counted successes since.
spec fn has_minimum_since_uncounted(trial: Trial) -> Bool {
  opaque
  every method: Method { method_has_minimum_since_uncounted(trial, method) }
}

spec fn method_has_minimum_since_uncounted(trial: Trial, method: Method) -> Bool {
  opaque
  every at, period in trial.periods {
    if uncounted_faults.is_fault_alone(period, trial, method) {
      trial.has_minimum_from(at + 1, method)
    }
  }
}

// That covers any period that's set aside and whose own counts would have the update withdrawn.
pub proof fn an_outage_excuses_no_harm(trial: Trial, at: Int, method: Method) {
  require has_minimum_since_faults(trial)
  require 0 <= at < trial.periods.size and trial.periods[at].span.to > trial.since
  require trial.periods[at].set_aside.has(method)

  spec stable = evidence.reported(trial.periods[at], (method, :stable))
  spec update = evidence.reported(trial.periods[at], (method, :update))
  claim if risk(Sample { stable, update }, trial.standard) == :beyond {
    trial.has_minimum_from(at + 1, method)
  }
}
