// Confidence intervals on failure rates. Rates here are fractions, so 0.02 is 2%.
import json { Json }
import ./evidence { Sample, Tally }

// `z` is the normal quantile for a two-sided interval.
pub table Confidence | percent: Int | z: F64 {
  ninety             | 90           | 1.6448536
  ninety_five        | 95           | 1.9599640
  ninety_nine        | 99           | 2.5758293
}

pub Confidence is Json

pub data Interval { low: F64, estimate: F64, high: F64 }

// `rise` is the update's failure rate minus the stable version's.
pub data Comparison { stable: Interval, update: Interval, rise: Interval }

// Returns none until both versions have had a sign-in. With a `scale`, it gives the intervals that
// the same rates would have after that many times as many sign-ins.
pub fn compare(sample: Sample, confidence: Confidence, scale: F64 = 1.0) -> Comparison? {
  claim (result is none) == (sample.stable.is_silent() or sample.update.is_silent())

  stable = try failure_rate(sample.stable, confidence, scale)
  update = try failure_rate(sample.update, confidence, scale)
  Comparison { stable, update, rise: difference(update, stable) }
}

// This is Wilson's score interval. Unlike the textbook one, it stays wide when a handful of
// sign-ins have had no failures, which is just what a quiet night looks like.
fn failure_rate(tally: Tally, confidence: Confidence, scale: F64) -> Interval? {
  if tally.sign_ins() <= 0 { return none }

  rate = F64(tally.failures) / F64(tally.sign_ins())
  size = F64(tally.sign_ins()) * scale
  weight = confidence.z * confidence.z / size
  center = (rate + weight / 2.0) / (1.0 + weight)
  reach = (weight * rate * (1.0 - rate) + weight * weight / 4.0).sqrt() / (1.0 + weight)
  Interval { low: max(center - reach, 0.0), estimate: rate, high: min(center + reach, 1.0) }
}

// This is Newcombe's hybrid score interval for `a` minus `b`, method 10 in his paper of 1998.
fn difference(a: Interval, b: Interval) -> Interval {
  // Neither end is on the wrong side of the estimate.
  claim not (result.low > result.estimate) and not (result.high < result.estimate)

  estimate = a.estimate - b.estimate
  Interval {
    low: estimate - combined(a.estimate - a.low, b.high - b.estimate),
    estimate,
    high: estimate + combined(a.high - a.estimate, b.estimate - b.low),
  }
}

// Two margins of error, taken together. This is `hypot`, written out so that proofs can follow it.
fn combined(a: F64, b: F64) -> F64 { (a * a + b * b).sqrt() }
