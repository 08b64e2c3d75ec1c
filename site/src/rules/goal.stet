// What a method is waiting for, and why. forecast.stet then says when that should come.
import ./evidence { Sample, Tally, parts_per_failure }
import ./intervals
import ./plan { Standard }
import ./state { State }
import ./traffic
import ./trial { Trial }
import ./verdict { Finding, fewest_failures_to_retreat, is_within_both_ways }

// Attempts are those on the update, in all. For a worsening method, they count from its fault.
pub type Goal =
  | reached
  | refresh                  // It's stale, so it needs one success.
  | minimum(attempts: Int)   // It should pass as soon as it has its minimum.
  | interval(attempts: Int)  // It should pass, but the interval needs more than the minimum.
  | retreat(attempts: Int)
  | blocked(Obstacle)

// Why more sign-ins like these would neither pass a method nor call for a retreat.
pub type Obstacle =
  | nothing_to_compare  // It has its minimum, but the old version has had no sign-ins.
  | too_close           // The interval would go on crossing the tolerance.
  | every_attempt_failed
  | over_like_with_like  // Its interval is inside the tolerance already.
  | unclear_and_over_like_with_like
  | totals_never_recover  // It would clear its fault, but the totals have the fault in them.

pub fn Goal.attempts_to_pass(self) -> Int? {
  match self {
    :minimum(attempts) | :interval(attempts) => attempts
    :reached | :refresh | :retreat(_) | :blocked(_) => none
  }
}

// `usual` is the old version's sign-ins in the periods that the traffic is learned from.
pub fn Goal.new(finding: Finding, state: State, trial: Trial, usual: Tally) -> Goal {
  match state {
    :passed => :reached
    :stale => :refresh
    :worsening(recount) => after_fault(finding, recount, trial, usual)
    :failing | :waiting | :unclear => to_settle(finding, trial, usual)
  }
}

// The goal of a finding that doesn't pass yet. It goes by the best guess at the rates to come.
fn to_settle(finding: Finding, trial: Trial, usual: Tally) -> Goal {
  rise = finding.comparison?.rise else return before_comparing(finding, trial, usual)

  // It lacks only its minimum.
  if is_within_both_ways(finding.sample, trial.standard) { return if_any_succeed(finding, 0) }

  if is_too_early_to_tell(finding) {
    if_rates_even_out(finding, trial.standard)
  } else {
    if_rates_stay(finding, rise.estimate, trial.standard)
  }
}

// Until both versions have had a sign-in, they're expected to fail at the usual rate, each with its
// planned share of the sign-ins.
fn before_comparing(finding: Finding, trial: Trial, usual: Tally) -> Goal {
  if finding.shortfall() == 0 { return :blocked(:nothing_to_compare) }

  // With no old rate to go by, only the minimum is known.
  if usual.sign_ins() == 0 { return to_pass(finding, 0) }

  share = trial.stage.share
  planned = at_old_rate(usual.times(100 - share), usual.sign_ins() * share)
  settled = attempts_to_settle(planned, attempts_for_minimum(finding), trial.standard)
    else return :blocked(:too_close)
  to_pass(finding, settled)
}

// A night's few failures say little about where the rate will settle. So before the minimum, the
// update is expected to fail as often as the old version, unless it's plainly worse.
fn is_too_early_to_tell(finding: Finding) -> Bool {
  rise = finding.comparison?.rise else return true
  is_worse = rise.low > 0.0 and finding.sample.update.failures >= fewest_failures_to_retreat
  finding.shortfall() > 0 and not is_worse
}

fn if_rates_even_out(finding: Finding, standard: Standard) -> Goal {
  so_far = finding.sample.update.sign_ins()
  settled = attempts_to_settle(evened_out(finding.sample), so_far, standard)
    else return blocked(finding, :too_close)
  if_any_succeed(finding, settled)
}

fn if_rates_stay(finding: Finding, rise: F64, standard: Standard) -> Goal {
  settled = attempts_to_settle(finding.sample, finding.sample.update.sign_ins(), standard)
    else return blocked(finding, :too_close)
  if rise > standard.limit() { return :retreat(settled) }
  if finding.is_within_like_with_like {
    if_any_succeed(finding, settled)
  } else {
    blocked(finding, :unclear_and_over_like_with_like)
  }
}

// Only successes count toward a minimum, so one that has had none may never be met.
fn if_any_succeed(finding: Finding, for_interval: Int) -> Goal {
  if traffic.success_rate(finding.sample.update) == 0.0 {
    blocked(finding, :every_attempt_failed)
  } else {
    to_pass(finding, for_interval)
  }
}

// Passing takes the minimum or what the interval needs, whichever is more.
fn to_pass(finding: Finding, for_interval: Int) -> Goal {
  for_minimum = attempts_for_minimum(finding)
  if for_interval > for_minimum { :interval(for_interval) } else { :minimum(for_minimum) }
}

fn attempts_for_minimum(finding: Finding) -> Int {
  finding.sample.update.sign_ins() + finding.shortfall()
}

// An interval that's inside the tolerance looks like a pass. So if like with like says otherwise,
// that's named ahead of any other obstacle.
fn blocked(finding: Finding, obstacle: Obstacle) -> Goal {
  looks_safe = finding.risk == :within and not finding.is_within_like_with_like
  :blocked(if looks_safe { :over_like_with_like } else { obstacle })
}

// A worsening method's goal counts from its fault. The stage's totals have to pass too, which can
// take longer, since they have the fault in them.
fn after_fault(finding: Finding, recount: Finding, trial: Trial, usual: Tally) -> Goal {
  own = to_settle(recount, trial, usual)
  for_recount = own.attempts_to_pass() else return own
  if finding.comparison is none or is_within_both_ways(finding.sample, trial.standard) {
    return own
  }

  trend = if is_too_early_to_tell(recount) { evened_out(finding.sample) } else { recount.sample }
  more = fewest_from(
    0,
    it => is_within_both_ways(extended(finding.sample, trend, it), trial.standard),
  ) else return :blocked(:totals_never_recover)
  to_pass(recount, max(for_recount, recount.sample.update.sign_ins() + more))
}

// Both versions failing at the old one's rate, with these attempts on the update. Failures are
// rounded to whole ones. Only the sample's proportions are used, so give it large counts.
fn at_old_rate(stable: Tally, attempts: Int) -> Sample {
  rate = F64(stable.failures) / F64(stable.sign_ins())
  failures = (F64(attempts) * rate).round().to_int_clamped(0, attempts)
  Sample { stable, update: Tally { successes: attempts - failures, failures } }
}

fn evened_out(sample: Sample) -> Sample {
  at_old_rate(sample.stable.times(1000), sample.update.sign_ins() * 1000)
}

// A sample after this many more attempts on the update, if both versions go on as in `trend`.
fn extended(sample: Sample, trend: Sample, attempts: Int) -> Sample {
  scale = F64(attempts) / F64(trend.update.sign_ins())
  old_rate = parts_per_failure * trend.stable.failures / trend.stable.sign_ins()
  Sample {
    stable: sample.stable.plus(scaled(trend.stable, scale)),
    update: sample.update.plus(scaled(trend.update, scale)),
    expected: sample.expected + old_rate * attempts,
  }
}

fn scaled(tally: Tally, scale: F64) -> Tally {
  // Both counts stop together, well inside an Int, so that their rate is kept.
  factor = min(scale, 1e18 / F64(tally.sign_ins()))
  Tally {
    successes: (F64(tally.successes) * factor).round().to_int() else panic("it's under 1e18"),
    failures: (F64(tally.failures) * factor).round().to_int() else panic("it's under 1e18"),
  }
}

// When the interval would lie on one side of the tolerance, if a sample grew in proportion.
fn attempts_to_settle(sample: Sample, at_least: Int, standard: Standard) -> Int? {
  fewest_from(at_least, it => settles(sample, standard, it))
}

fn settles(sample: Sample, standard: Standard, sign_ins: Int) -> Bool {
  scale = F64(sign_ins) / F64(sample.update.sign_ins())
  rise = intervals.compare(sample, standard.confidence, scale: scale)?.rise else return false
  has_enough_failures = F64(sample.update.failures) * scale >= F64(fewest_failures_to_retreat)
  rise.high <= standard.limit() or (rise.low > standard.limit() and has_enough_failures)
}

// The fewest attempts that are enough, if a billion more would be.
fn fewest_from(so_far: Int, is_enough: fn(Int) -> Bool) -> Int? {
  var low = so_far, high = so_far + 1_000_000_000
  if not is_enough(high) { return none }
  while low < high {
    middle = low + (high - low) / 2
    if is_enough(middle) { high = middle } else { low = middle + 1 }
  }

  high
}
