// Whether to hold, widen or retreat.
import ./evidence { Sample, waited }
import ./intervals { Comparison }
import ./period { Method, Period }
import ./plan { Stage, Standard }
import ./recent

// With fewer failures than this, one person who mistypes a PIN could end a rollout.
pub const fewest_failures_to_retreat = 5

// Where the interval for the rise in failures lies: below the tolerance, across it or above it.
pub type Risk = within | unsure | beyond

pub data Finding {
  key method: Method,
  minimum: Int,
  sample: Sample,
  comparison: Comparison?,
  risk: Risk,
}

pub fn Finding.shortfall(self) -> Int { max(@minimum - @sample.update.sign_ins(), 0) }

pub fn Finding.passes(self) -> Bool { @shortfall() == 0 and @risk == :within }

pub type Verdict = hold | widen | retreat

pub data Assessment { findings: List<Finding>, verdict: Verdict }

pub fn risk(sample: Sample, standard: Standard) -> Risk {
  spec rise = intervals.compare(sample, standard.confidence)?.rise
  claim (result == :within) == (rise is some(it) and it.high <= standard.limit())
  claim (result == :beyond)
    == (rise is some(it) and it.low > standard.limit() and sample.update.failures >= 5)

  // Silence on either version is taken neither for safety nor for harm.
  claim if sample.update.is_silent() or sample.stable.is_silent() { result == :unsure }

  // Whatever the intervals' widths, the judgment never goes against the rates that were seen.
  claim if result == :within {
    sample.update.rate() - sample.stable.rate() <= standard.limit()
  }

  claim if result == :beyond {
    sample.update.rate() - sample.stable.rate() > standard.limit()
  }

  comparison = intervals.compare(sample, standard.confidence) else return :unsure
  if comparison.rise.high <= standard.limit() { return :within }

  has_enough_failures = sample.update.failures >= fewest_failures_to_retreat
  if comparison.rise.low > standard.limit() and has_enough_failures { :beyond } else { :unsure }
}

fn examine(sample: Sample, method: Method, stage: Stage, standard: Standard) -> Finding {
  Finding {
    method,
    minimum: stage.minimum(method),
    sample,
    comparison: intervals.compare(sample, standard.confidence),
    risk: risk(sample, standard),
  }
}

// Every method has its own minimum of sign-ins on the update, and is inside the tolerance.
pub spec fn has_passed(periods: [Period], since: Moment, stage: Stage, standard: Standard) -> Bool {
  waited(periods, since, :card) >= stage.card
    and waited(periods, since, :phone) >= stage.phone
    and waited(periods, since, :app) >= stage.app
    and every method: Method {
      risk(evidence.sample(periods, since, method), standard) == :within
    }
}

// Judges a stage that began at `since`. It isn't told the time, so time alone can't pass a stage.
pub fn assess(periods: [Period], since: Moment, stage: Stage, standard: Standard) -> Assessment {
  claim (result.verdict == :widen) == has_passed(periods, since, stage, standard)

  // One method is enough for a retreat, and it doesn't wait for any minimum.
  claim (result.verdict == :retreat) == any method: Method {
    risk(evidence.sample(periods, since, method), standard) == :beyond
  }

  // Nobody is moved to an update that their way of signing in has never been seen on.
  claim if result.verdict == :widen {
    every method: Method {
      any period in periods { evidence.reported(period, (method, :update)).sign_ins() > 0 }
    }
  }

  // Each method has one finding, made from its own counts and its own minimum.
  claim result.findings.map(it => it.method) == Method.all
  claim every it in result.findings {
    it.sample == evidence.sample(periods, since, it.method)
      and it.minimum == stage.minimum(it.method)
      and it.risk == risk(it.sample, standard)
  }

  findings = Method.all.map(method => {
    examine(evidence.sample(periods, since, method), method, stage, standard)
  })

  Assessment { findings, verdict: conclude(findings) }
}

fn conclude(findings: [Finding]) -> Verdict {
  if findings.any(it => it.risk == :beyond) { return :retreat }
  if findings.all(it => it.passes()) { :widen } else { :hold }
}

// The methods that look harmful in the periods that were left out for missing data. An update may
// break sign-ins and their reporting at once, so the operator has to hear of these.
pub fn suspects(periods: [Period], since: Moment, standard: Standard) -> List<Method> {
  Method.all.filter(method => {
    counted = evidence.sample(periods, since, method).stable
    uncounted = evidence.left_out(periods, since, (method, :stable))
    update = evidence.left_out(periods, since, (method, :update))
    risk(Sample { stable: counted.plus(uncounted), update }, standard) == :beyond
  })
}

// Whether the last three hours of these periods would call for a retreat by themselves.
pub spec fn ends_in_fault(
  periods: [Period],
  since: Moment,
  method: Method,
  standard: Standard,
) -> Bool {
  by_count = evidence.sample(recent.counted_hours(periods), since, method)
  by_clock = evidence.sample(recent.clock_hours(periods), since, method)
  risk(by_count, standard) == :beyond or risk(by_clock, standard) == :beyond
}

// The methods that look harmful in the last three hours, taken alone. Days of good counts can hide
// a fresh fault in a stage's totals. If there's a gap, those hours are measured in both ways, so
// that missing data can't wait out a fault before it, and good counts before it can't hide one
// after it.
pub fn worsening(periods: [Period], since: Moment, standard: Standard) -> List<Method> {
  claim every method: Method {
    by_count = evidence.sample(recent.counted_hours(periods), since, method)
    by_clock = evidence.sample(recent.clock_hours(periods), since, method)
    result.has(method)
      == (risk(by_count, standard) == :beyond or risk(by_clock, standard) == :beyond)
  }

  counted_hours = recent.counted_hours(periods)
  clock_hours = recent.clock_hours(periods)
  var found = List<Method>()
  for method in Method.all {
    by_count = risk(evidence.sample(counted_hours, since, method), standard)
    by_clock = risk(evidence.sample(clock_hours, since, method), standard)
    if by_count == :beyond or by_clock == :beyond { found.push(method) }
  }

  found
}
