// Whether a stage's totals say to hold, widen or retreat. Faults, the age limit, outages and closed
// days can still hold a stage that passes here, and status.stet puts them all together.
import ./evidence { Sample, parts_per_failure, waited }
import ./intervals { Comparison }
import ./period { Method }
import ./plan { Standard }
import ./trial { Trial }

// With fewer failures than this, one person who mistypes a PIN could end a rollout.
pub const fewest_failures_to_retreat = 5

// Where the interval for the rise in failures lies: below the tolerance, across it or above it.
pub type Risk = within | unsure | beyond

pub data Finding {
  key method: Method,
  minimum: Int,
  sample: Sample,
  comparison: Comparison?,
  risk: Risk,
  is_within_like_with_like: Bool,
}

pub fn Finding.shortfall(self) -> Int { max(@minimum - @sample.update.successes, 0) }

pub fn Finding.passes(self) -> Bool {
  @shortfall() == 0 and @risk == :within and @is_within_like_with_like
}

// Before its minimum, a method's chance failures are often over the tolerance, which isn't news.
pub fn Finding.is_held_like_with_like(self) -> Bool {
  not @is_within_like_with_like and (@shortfall() == 0 or @risk == :within)
}

pub type Verdict = hold | widen | retreat

pub data Assessment { findings: List<Finding>, verdict: Verdict }

pub fn risk(sample: Sample, standard: Standard) -> Risk {
  spec rise = intervals.compare(sample, standard.confidence)?.rise
  claim (result == :within) == (rise is some(it) and it.high <= standard.limit())
  claim (result == :beyond)
    == (rise is some(it) and it.low > standard.limit() and sample.update.failures >= 5)

  // Silence on either version is taken neither for safety nor for harm.
  claim if sample.update.is_silent() or sample.stable.is_silent() { result == :unsure }

  // Whatever the intervals' widths, the judgment never goes against the rates that were seen.
  claim if result == :within {
    sample.update.rate() - sample.stable.rate() <= standard.limit()
  }

  claim if result == :beyond {
    sample.update.rate() - sample.stable.rate() > standard.limit()
  }

  comparison = intervals.compare(sample, standard.confidence) else return :unsure
  if comparison.rise.high <= standard.limit() { return :within }

  has_enough_failures = sample.update.failures >= fewest_failures_to_retreat
  if comparison.rise.low > standard.limit() and has_enough_failures { :beyond } else { :unsure }
}

// Whether the update's failures less those expected, divided by its attempts, are at or under the
// tolerance. Unlike the totals, this gives no weight to an outage that the update wasn't there for.
pub fn is_within_like_with_like(sample: Sample, standard: Standard) -> Bool {
  // The tolerance counts in hundredths of a point.
  excess = parts_per_failure * sample.update.failures - sample.expected
  excess * 10_000 <= parts_per_failure * sample.update.sign_ins() * standard.tolerance.units
}

pub fn is_within_both_ways(sample: Sample, standard: Standard) -> Bool {
  risk(sample, standard) == :within and is_within_like_with_like(sample, standard)
}

pub fn examine(sample: Sample, method: Method, trial: Trial) -> Finding {
  Trial { stage, standard, .. } = trial
  Finding {
    method,
    minimum: stage.minimum(method),
    sample,
    comparison: intervals.compare(sample, standard.confidence),
    risk: risk(sample, standard),
    is_within_like_with_like: is_within_like_with_like(sample, standard),
  }
}

// Every method has its own minimum of successes on the update, and is inside the tolerance both in
// total and like with like.
pub spec fn has_passed(trial: Trial) -> Bool {
  waited(trial.periods, trial.since, :card) >= trial.stage.card
    and waited(trial.periods, trial.since, :phone) >= trial.stage.phone
    and waited(trial.periods, trial.since, :app) >= trial.stage.app
    and every method: Method {
      is_within_both_ways(evidence.sample(trial.periods, trial.since, method), trial.standard)
    }
}

// Judges a stage's totals. It isn't told the time, so time alone can't pass a stage.
pub fn assess(trial: Trial) -> Assessment {
  claim (result.verdict == :widen) == has_passed(trial)

  // One method is enough for a retreat, and it doesn't wait for any minimum.
  claim (result.verdict == :retreat) == any method: Method {
    risk(evidence.sample(trial.periods, trial.since, method), trial.standard) == :beyond
  }

  // Nobody is moved to an update that their way of signing in has never worked on.
  claim if result.verdict == :widen {
    every method: Method {
      any period in trial.periods { evidence.reported(period, (method, :update)).successes > 0 }
    }
  }

  // Each method has one finding, made from its own counts and its own minimum.
  claim result.findings.map(it => it.method) == Method.all
  claim every it in result.findings {
    it.sample == evidence.sample(trial.periods, trial.since, it.method)
      and it.minimum == trial.stage.minimum(it.method)
      and it.risk == risk(it.sample, trial.standard)
      and it.is_within_like_with_like == is_within_like_with_like(it.sample, trial.standard)
  }

  proof evidence.a_wait_needs_a_success(trial.periods, trial.since, :card)
  proof evidence.a_wait_needs_a_success(trial.periods, trial.since, :phone)
  proof evidence.a_wait_needs_a_success(trial.periods, trial.since, :app)
  findings = Method.all.map(
    method => examine(evidence.sample(trial.periods, trial.since, method), method, trial)
  )

  Assessment { findings, verdict: conclude(findings) }
}

fn conclude(findings: [Finding]) -> Verdict {
  if findings.any(it => it.risk == :beyond) { return :retreat }
  if findings.all(it => it.passes()) { :widen } else { :hold }
}
