// Whether to hold, widen or retreat.
import ./evidence { Sample, parts_per_failure, waited }
import ./harm
import ./intervals { Comparison }
import ./period { Method, Period }
import ./plan { AgeLimit, Stage, Standard }
import ./recent { Window }

// With fewer failures than this, one person who mistypes a PIN could end a rollout.
pub const fewest_failures_to_retreat = 5

// Where the interval for the rise in failures lies: below the tolerance, across it or above it.
pub type Risk = within | unsure | beyond

pub data Finding {
  key method: Method,
  minimum: Int,
  sample: Sample,
  comparison: Comparison?,
  risk: Risk,
  is_within_like_with_like: Bool,
}

pub fn Finding.shortfall(self) -> Int { max(@minimum - @sample.update.successes, 0) }

pub fn Finding.passes(self) -> Bool {
  @shortfall() == 0 and @risk == :within and @is_within_like_with_like
}

// Before its minimum, a method's chance failures are often over the tolerance, which isn't news.
pub fn Finding.is_held_like_with_like(self) -> Bool {
  not @is_within_like_with_like and (@shortfall() == 0 or @risk == :within)
}

pub type Verdict = hold | widen | retreat

pub data Assessment { findings: List<Finding>, verdict: Verdict }

pub fn risk(sample: Sample, standard: Standard) -> Risk {
  spec rise = intervals.compare(sample, standard.confidence)?.rise
  claim (result == :within) == (rise is some(it) and it.high <= standard.limit())
  claim (result == :beyond)
    == (rise is some(it) and it.low > standard.limit() and sample.update.failures >= 5)

  // Silence on either version is taken neither for safety nor for harm.
  claim if sample.update.is_silent() or sample.stable.is_silent() { result == :unsure }

  // Whatever the intervals' widths, the judgment never goes against the rates that were seen.
  claim if result == :within {
    sample.update.rate() - sample.stable.rate() <= standard.limit()
  }

  claim if result == :beyond {
    sample.update.rate() - sample.stable.rate() > standard.limit()
  }

  comparison = intervals.compare(sample, standard.confidence) else return :unsure
  if comparison.rise.high <= standard.limit() { return :within }

  has_enough_failures = sample.update.failures >= fewest_failures_to_retreat
  if comparison.rise.low > standard.limit() and has_enough_failures { :beyond } else { :unsure }
}

// Whether the update's failures less those expected, divided by its attempts, are at or under the
// tolerance. Unlike the totals, this gives no weight to an outage that the update wasn't there for.
pub fn is_within_like_with_like(sample: Sample, standard: Standard) -> Bool {
  // The tolerance counts in hundredths of a point.
  excess = parts_per_failure * sample.update.failures - sample.expected
  excess * 10_000 <= parts_per_failure * sample.update.sign_ins() * standard.tolerance.units
}

pub fn is_within_both_ways(sample: Sample, standard: Standard) -> Bool {
  risk(sample, standard) == :within and is_within_like_with_like(sample, standard)
}

fn examine(sample: Sample, method: Method, stage: Stage, standard: Standard) -> Finding {
  Finding {
    method,
    minimum: stage.minimum(method),
    sample,
    comparison: intervals.compare(sample, standard.confidence),
    risk: risk(sample, standard),
    is_within_like_with_like: is_within_like_with_like(sample, standard),
  }
}

// Every method has its own minimum of successes on the update, and is inside the tolerance both in
// total and like with like.
pub spec fn has_passed(periods: [Period], since: Moment, stage: Stage, standard: Standard) -> Bool {
  waited(periods, since, :card) >= stage.card
    and waited(periods, since, :phone) >= stage.phone
    and waited(periods, since, :app) >= stage.app
    and every method: Method {
      is_within_both_ways(evidence.sample(periods, since, method), standard)
    }
}

// Judges a stage that began at `since`. It isn't told the time, so time alone can't pass a stage.
pub fn assess(periods: [Period], since: Moment, stage: Stage, standard: Standard) -> Assessment {
  claim (result.verdict == :widen) == has_passed(periods, since, stage, standard)

  // One method is enough for a retreat, and it doesn't wait for any minimum.
  claim (result.verdict == :retreat) == any method: Method {
    risk(evidence.sample(periods, since, method), standard) == :beyond
  }

  // Nobody is moved to an update that their way of signing in has never worked on.
  claim if result.verdict == :widen {
    every method: Method {
      any period in periods { evidence.reported(period, (method, :update)).successes > 0 }
    }
  }

  // Each method has one finding, made from its own counts and its own minimum.
  claim result.findings.map(it => it.method) == Method.all
  claim every it in result.findings {
    it.sample == evidence.sample(periods, since, it.method)
      and it.minimum == stage.minimum(it.method)
      and it.risk == risk(it.sample, standard)
      and it.is_within_like_with_like == is_within_like_with_like(it.sample, standard)
  }

  proof evidence.a_wait_needs_a_success(periods, since, :card)
  proof evidence.a_wait_needs_a_success(periods, since, :phone)
  proof evidence.a_wait_needs_a_success(periods, since, :app)
  findings = Method.all.map(method => {
    examine(evidence.sample(periods, since, method), method, stage, standard)
  })

  Assessment { findings, verdict: conclude(findings) }
}

fn conclude(findings: [Finding]) -> Verdict {
  if findings.any(it => it.risk == :beyond) { return :retreat }
  if findings.all(it => it.passes()) { :widen } else { :hold }
}

// Whether a method has a success on the update in a counted period that ended no more than the age
// limit before `at`.
pub spec fn is_fresh(
  periods: [Period],
  since: Moment,
  method: Method,
  age_limit: AgeLimit,
  at: Moment,
) -> Bool {
  any period in periods {
    period.speaks_for(method)
      and period.span.from >= since
      and at.ms() - period.span.to.ms() <= age_limit * 60 * 60 * 1000
      and period.cells.get((method, :update)) is some(counts)
      and counts.successes > 0
  }
}

// The methods whose counts are too old to widen on, or that have no successes yet.
pub fn stale(periods: [Period], since: Moment, age_limit: AgeLimit, at: Moment) -> List<Method> {
  claim every method: Method {
    result.has(method) != is_fresh(periods, since, method, age_limit, at)
  }

  claim result.is_empty()
    == every method: Method { is_fresh(periods, since, method, age_limit, at) }

  Method.all.filter(method => {
    not periods.any(it => {
      at.ms() - it.span.to.ms() <= age_limit * 1h.ms()
        and evidence.counts_toward(it, since, method)
        and evidence.reported(it, (method, :update)).successes > 0
    })
  })
}

// A fault is three hours that would call for a retreat by themselves. Days of good counts can hide
// one in a stage's totals.
spec fn is_fault(
  window: Window,
  periods: [Period],
  since: Moment,
  method: Method,
  standard: Standard,
) -> Bool {
  totals = evidence.running_totals(periods, since, method)
  0 <= window.start <= window.end < totals.size
    and window.end <= periods.size
    and risk(totals[window.end].minus(totals[window.start]), standard) == :beyond
}

fn latest_fault(periods: [Period], since: Moment, method: Method, standard: Standard) -> Window? {
  claim if result is some(latest) {
    recent.windows(periods, method).has(latest)
      and is_fault(latest, periods, since, method, standard)
  }

  claim every it in recent.windows(periods, method) {
    if is_fault(it, periods, since, method, standard) {
      result is some(latest) and it.end <= latest.end
    }
  }

  totals = evidence.running_totals(periods, since, method)
  recent.windows(periods, method)
    .filter(it => risk(totals[it.end].minus(totals[it.start]), standard) == :beyond)
    .max_by(it => it.end)
}

// However long ago a method had a fault, it has had its whole minimum of successes since.
pub spec fn no_fault_is_waited_out(
  periods: [Period],
  since: Moment,
  stage: Stage,
  standard: Standard,
) -> Bool {
  opaque
  every method: Method {
    every fault in recent.windows(periods, method) {
      if is_fault(fault, periods, since, method, standard) {
        waited(periods[fault.end..], since, method) >= stage.minimum(method)
      }
    }
  }
}

// Judges a method on just the periods since its latest fault, if it has had one.
fn recount(
  periods: [Period],
  since: Moment,
  method: Method,
  stage: Stage,
  standard: Standard,
) -> Finding? {
  claim if latest_fault(periods, since, method, standard) is some(fault) {
    result is some(it)
      and it.method == method
      and it.passes()
        == (waited(periods[fault.end..], since, method) >= stage.minimum(method)
          and is_within_both_ways(evidence.sample(periods[fault.end..], since, method), standard))
  } else {
    result is none
  }

  claim every fault in recent.windows(periods, method) {
    if is_fault(fault, periods, since, method, standard)
        and waited(periods[fault.end..], since, method) < stage.minimum(method) {
      result is some(it) and not it.passes()
    }
  }

  latest = try latest_fault(periods, since, method, standard)

  // The wait since an earlier fault is at least as long.
  prove every earlier in 0..=latest.end {
    waited(periods[earlier..], since, method) >= waited(periods[latest.end..], since, method)
  }

  examine(evidence.sample(periods[latest.end..], since, method), method, stage, standard)
}

// However long ago a method was harmed in an uncounted period, and whatever other uncounted periods
// there are, it has had its whole minimum of counted successes since.
pub spec fn no_harm_is_waited_out(
  periods: [Period],
  since: Moment,
  stage: Stage,
  standard: Standard,
) -> Bool {
  opaque
  every method: Method {
    has_waited_after_harm(periods, since, method, stage, standard)
  }
}

// That covers any period that's set aside and whose own counts would have the update withdrawn.
pub proof fn an_outage_excuses_no_harm(
  periods: [Period],
  at: Int,
  since: Moment,
  method: Method,
  stage: Stage,
  standard: Standard,
) {
  require no_harm_is_waited_out(periods, since, stage, standard)
  require 0 <= at < periods.size and periods[at].span.to > since
  require periods[at].set_aside.has(method)

  spec stable = evidence.reported(periods[at], (method, :stable))
  spec update = evidence.reported(periods[at], (method, :update))
  claim if risk(Sample { stable, update }, standard) == :beyond {
    waited(periods[at + 1..], since, method) >= stage.minimum(method)
  }
}

spec fn has_waited_after_harm(
  periods: [Period],
  since: Moment,
  method: Method,
  stage: Stage,
  standard: Standard,
) -> Bool {
  opaque
  every at, period in periods {
    if harm.is_plain_in(period, periods, since, method, standard) {
      waited(periods[at + 1..], since, method) >= stage.minimum(method)
    }
  }
}

// Judges a method on just the periods since its latest harm that isn't cleared, if there's any. A
// harm stays cleared if that was done before a counted fault, which has its own recount.
fn recount_harm(
  periods: [Period],
  since: Moment,
  method: Method,
  stage: Stage,
  standard: Standard,
) -> Finding? {
  claim if result is some(it) { it.method == method and not it.passes() }
  claim if result is none {
    every start in harm.ends(periods, since, method, standard) {
      waited(periods[start..], since, method) >= stage.minimum(method)
    }
  }

  claim if result is none {
    has_waited_after_harm(periods, since, method, stage, standard)
  }

  harms = harm.ends(periods, since, method, standard)
  if harms.is_empty() { return none }

  totals = evidence.running_totals(periods, since, method)
  fault_end = latest_fault(periods, since, method, standard)?.end else 0
  for i, start in reverse harms {
    invariant every later in harms[i..] {
      waited(periods[later..], since, method) >= stage.minimum(method)
    }

    prove every end in start..=periods.size {
      waited(periods[start..end], since, method) <= waited(periods[start..], since, method)
    }

    finding = examine(totals[periods.size].minus(totals[start]), method, stage, standard)
    if finding.passes() { continue }
    was_cleared = start < fault_end and totals[start..fault_end].any(total => {
      examine(total.minus(totals[start]), method, stage, standard).passes()
    })

    if not was_cleared { return finding }
  }

  none
}

// The methods that are worsening from harm in an uncounted period, which the board warns of.
pub fn suspects(
  periods: [Period],
  since: Moment,
  stage: Stage,
  standard: Standard,
) -> List<Method> {
  Method.all.filter(method => recount_harm(periods, since, method, stage, standard) is not none)
}

// A method that has had a fault of either kind is worsening until its sign-ins since then pass the
// stage by themselves. For each such method, this gives the finding on just those sign-ins.
pub fn worsening(
  periods: [Period],
  since: Moment,
  stage: Stage,
  standard: Standard,
) -> List<Finding> {
  claim every method: Method {
    result.any(it => it.method == method)
      == ((recount(periods, since, method, stage, standard) is some(it) and not it.passes())
        or recount_harm(periods, since, method, stage, standard) is not none)
  }

  claim if result.is_empty() { no_fault_is_waited_out(periods, since, stage, standard) }
  claim if result.is_empty() { no_harm_is_waited_out(periods, since, stage, standard) }

  var found = List<Finding>()
  for i, method in Method.all {
    invariant every other: Method {
      found.any(it => it.method == other)
        == (Int(other) < i
          and ((recount(periods, since, other, stage, standard) is some(it) and not it.passes())
            or recount_harm(periods, since, other, stage, standard) is not none))
    }

    invariant every other: Method {
      if found.is_empty() and Int(other) < i {
        has_waited_after_harm(periods, since, other, stage, standard)
      }
    }

    after_fault = recount(periods, since, method, stage, standard)
    after_harm = recount_harm(periods, since, method, stage, standard)
    if further_from_passing(after_fault, after_harm) is some(it) { found.push(it) }
  }

  found
}

fn further_from_passing(a: Finding?, b: Finding?) -> Finding? {
  claim if a is some(it) and not it.passes() {
    result is not none and (identical(result, a) or identical(result, b))
  } else {
    identical(result, b)
  }

  if a is some(it) and not it.passes() and it.shortfall() >= (b?.shortfall() else 0) {
    a
  } else {
    b
  }
}
