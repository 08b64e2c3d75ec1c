fn failed(failures: Int, out_of: Int) -> Tally { Tally { successes: out_of - failures, failures } }

fn ends(interval: Interval) -> Text { "{interval.low.to_fixed(4)} to {interval.high.to_fixed(4)}" }

// The expected ends in these two tests are the worked examples in Newcombe's papers of 1998.
test "a rate's interval matches the published ones" {
  (tally, expected) = each(
    (failed(81, 263), "0.2553 to 0.3662"),
    (failed(15, 148), "0.0624 to 0.1605"),
    (failed(0, 20), "0.0000 to 0.1611"),
    (failed(1, 29), "0.0061 to 0.1718"),
  )

  expect failure_rate(tally, :ninety_five, 1.0).map(ends) == expected
}

test "a difference's interval matches the published ones" {
  (update, stable, expected) = each(
    (failed(56, 70), failed(48, 80), "0.0524 to 0.3339"),
    (failed(9, 10), failed(3, 10), "0.1705 to 0.8090"),
    (failed(5, 56), failed(0, 29), "-0.0381 to 0.1926"),
    (failed(0, 10), failed(0, 20), "-0.1611 to 0.2775"),
    (failed(10, 10), failed(0, 20), "0.6791 to 1.0000"),
  )

  expect compare(Sample { stable, update }, :ninety_five).map(it => ends(it.rise)) == expected
}

// With no failures in n sign-ins, Wilson's interval ends at χ² / (n + χ²). Tables give χ² as
// 2.7055, 3.8415 and 6.6349.
test "each confidence has its own width" {
  expect Confidence.all.filter_map(it => failure_rate(failed(0, 10), it, 1.0)).map(ends)
    == ["0.0000 to 0.2129", "0.0000 to 0.2775", "0.0000 to 0.3989"]
}

test "there's no comparison with a version that nobody used" {
  expect compare(Sample { stable: failed(0, 0), update: failed(0, 900) }, :ninety) is none
  expect compare(Sample { stable: failed(9, 900), update: failed(0, 0) }, :ninety) is none
}

test "more confidence widens an interval, and more sign-ins narrow it" (good: u16, bad: u16) {
  sample = Sample {
    stable: failed(30, 1000),
    update: Tally { successes: Int(good) + 1, failures: bad },
  }

  expect width(sample, :ninety, 1.0) < width(sample, :ninety_five, 1.0)
  expect width(sample, :ninety_five, 1.0) < width(sample, :ninety_nine, 1.0)
  expect width(sample, :ninety_nine, 2.0) < width(sample, :ninety_nine, 1.0)
}

fn width(sample: Sample, confidence: Confidence, scale: F64) -> F64 {
  comparison = compare(sample, confidence, scale: scale) else panic("both versions have sign-ins")
  comparison.rise.high - comparison.rise.low
}
