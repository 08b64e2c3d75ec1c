// The rule on faults. A fault is a stretch of a stage that would call for a retreat by itself, even
// if the totals don't. It's a counted fault or an uncounted one, by the periods that it's in, and
// each kind has a file that finds it.
//
// After a fault, a method is worsening until its counted sign-ins since then pass the stage by
// themselves. The finding on just those sign-ins is its recount.
import ./counted_faults
import ./evidence { Sample, waited }
import ./period { Method, Period }
import ./plan { Stage, Standard }
import ./recent
import ./uncounted_faults
import ./verdict { Finding, examine, is_within_both_ways, risk }

// The recount of each method that's worsening.
pub fn worsening(
  periods: [Period],
  since: Moment,
  stage: Stage,
  standard: Standard,
) -> List<Finding> {
  claim every method: Method {
    result.any(it => it.method == method)
      == ((recount_after_counted(periods, since, method, stage, standard) is some(it)
          and not it.passes())
        or recount_after_uncounted(periods, since, method, stage, standard) is not none)
  }

  claim if result.is_empty() { has_minimum_since_counted(periods, since, stage, standard) }
  claim if result.is_empty() { has_minimum_since_uncounted(periods, since, stage, standard) }

  var found = List<Finding>()
  for i, method in Method.all {
    invariant every other: Method {
      found.any(it => it.method == other)
        == (Int(other) < i
          and ((recount_after_counted(periods, since, other, stage, standard) is some(it)
              and not it.passes())
            or recount_after_uncounted(periods, since, other, stage, standard) is not none))
    }

    invariant every other: Method {
      if found.is_empty() and Int(other) < i {
        method_has_minimum_since_uncounted(periods, since, other, stage, standard)
      }
    }

    after_counted = recount_after_counted(periods, since, method, stage, standard)
    after_uncounted = recount_after_uncounted(periods, since, method, stage, standard)
    if further_from_passing(after_counted, after_uncounted) is some(it) { found.push(it) }
  }

  found
}

fn further_from_passing(a: Finding?, b: Finding?) -> Finding? {
  claim if a is some(it) and not it.passes() {
    result is not none and (identical(result, a) or identical(result, b))
  } else {
    identical(result, b)
  }

  if a is some(it) and not it.passes() and it.shortfall() >= (b?.shortfall() else 0) {
    a
  } else {
    b
  }
}

// The methods that are worsening from an uncounted fault, which the board warns of.
pub fn with_uncounted_fault(
  periods: [Period],
  since: Moment,
  stage: Stage,
  standard: Standard,
) -> List<Method> {
  Method.all.filter(
    method => recount_after_uncounted(periods, since, method, stage, standard) is not none
  )
}

// Judges a method on just the periods since its latest counted fault, if it has had one.
fn recount_after_counted(
  periods: [Period],
  since: Moment,
  method: Method,
  stage: Stage,
  standard: Standard,
) -> Finding? {
  claim if counted_faults.latest(periods, since, method, standard) is some(fault) {
    result is some(it)
      and it.method == method
      and it.passes()
        == (waited(periods[fault.end..], since, method) >= stage.minimum(method)
          and is_within_both_ways(evidence.sample(periods[fault.end..], since, method), standard))
  } else {
    result is none
  }

  claim every fault in recent.windows(periods, method) {
    if counted_faults.is_fault(fault, periods, since, method, standard)
        and waited(periods[fault.end..], since, method) < stage.minimum(method) {
      result is some(it) and not it.passes()
    }
  }

  latest = try counted_faults.latest(periods, since, method, standard)

  // The wait since an earlier fault is at least as long.
  prove every earlier in 0..=latest.end {
    waited(periods[earlier..], since, method) >= waited(periods[latest.end..], since, method)
  }

  examine(evidence.sample(periods[latest.end..], since, method), method, stage, standard)
}

// Judges a method on just the periods since its latest uncounted fault that isn't cleared, if any.
// One stays cleared if that was done before a counted fault, which has its own recount.
fn recount_after_uncounted(
  periods: [Period],
  since: Moment,
  method: Method,
  stage: Stage,
  standard: Standard,
) -> Finding? {
  claim if result is some(it) { it.method == method and not it.passes() }
  claim if result is none {
    every start in uncounted_faults.ends(periods, since, method, standard) {
      waited(periods[start..], since, method) >= stage.minimum(method)
    }
  }

  claim if result is none {
    method_has_minimum_since_uncounted(periods, since, method, stage, standard)
  }

  ends = uncounted_faults.ends(periods, since, method, standard)
  if ends.is_empty() { return none }

  totals = evidence.running_totals(periods, since, method)
  counted_end = counted_faults.latest(periods, since, method, standard)?.end else 0
  for i, start in reverse ends {
    invariant every later in ends[i..] {
      waited(periods[later..], since, method) >= stage.minimum(method)
    }

    prove every end in start..=periods.size {
      waited(periods[start..end], since, method) <= waited(periods[start..], since, method)
    }

    finding = examine(totals[periods.size].minus(totals[start]), method, stage, standard)
    if finding.passes() { continue }
    was_cleared = start < counted_end and totals[start..counted_end].any(total => {
      examine(total.minus(totals[start]), method, stage, standard).passes()
    })

    if not was_cleared { return finding }
  }

  none
}

// However long ago a method had a counted fault, it has had its whole minimum of successes since.
pub spec fn has_minimum_since_counted(
  periods: [Period],
  since: Moment,
  stage: Stage,
  standard: Standard,
) -> Bool {
  opaque
  every method: Method {
    every fault in recent.windows(periods, method) {
      if counted_faults.is_fault(fault, periods, since, method, standard) {
        waited(periods[fault.end..], since, method) >= stage.minimum(method)
      }
    }
  }
}

// However long ago an uncounted period was a fault by itself, and whatever other uncounted periods
// there are, its method has had its whole minimum of counted successes since.
pub spec fn has_minimum_since_uncounted(
  periods: [Period],
  since: Moment,
  stage: Stage,
  standard: Standard,
) -> Bool {
  opaque
  every method: Method {
    method_has_minimum_since_uncounted(periods, since, method, stage, standard)
  }
}

spec fn method_has_minimum_since_uncounted(
  periods: [Period],
  since: Moment,
  method: Method,
  stage: Stage,
  standard: Standard,
) -> Bool {
  opaque
  every at, period in periods {
    if uncounted_faults.is_fault_alone(period, periods, since, method, standard) {
      waited(periods[at + 1..], since, method) >= stage.minimum(method)
    }
  }
}

// That covers any period that's set aside and whose own counts would have the update withdrawn.
pub proof fn an_outage_excuses_no_harm(
  periods: [Period],
  at: Int,
  since: Moment,
  method: Method,
  stage: Stage,
  standard: Standard,
) {
  require has_minimum_since_uncounted(periods, since, stage, standard)
  require 0 <= at < periods.size and periods[at].span.to > since
  require periods[at].set_aside.has(method)

  spec stable = evidence.reported(periods[at], (method, :stable))
  spec update = evidence.reported(periods[at], (method, :update))
  claim if risk(Sample { stable, update }, standard) == :beyond {
    waited(periods[at + 1..], since, method) >= stage.minimum(method)
  }
}
