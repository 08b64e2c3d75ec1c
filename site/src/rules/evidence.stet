// The waiting time, which is measured in sign-ins and never by the clock.
import ./outage { Outage }
import ./period { Cell, Method, Period, Span }

pub data Tally { successes: Int = 0, failures: Int = 0 }

// All attempts. Failure rates use these, but only the successes count toward a minimum.
pub fn Tally.sign_ins(self) -> Int { @successes + @failures }

pub spec fn Tally.is_silent(self) -> Bool { @successes + @failures <= 0 }

// The share of sign-ins that failed.
pub spec fn Tally.rate(self) -> F64 { F64(@failures) / F64(@sign_ins()) }

pub fn Tally.plus(self, other: Tally) -> Tally {
  Tally { successes: @successes + other.successes, failures: @failures + other.failures }
}

pub fn Tally.times(self, factor: Int) -> Tally {
  Tally { successes: @successes * factor, failures: @failures * factor }
}

fn Tally.minus(self, other: Tally) -> Tally {
  Tally { successes: @successes - other.successes, failures: @failures - other.failures }
}

// Expected failures are counted in whole parts of a failure, so that they add up without error.
pub const parts_per_failure: i128 = 1_000_000_000_000_000_000

// One method's sign-ins on both versions, over the same periods. `expected` is the failures that
// the update would have had at each period's old rate, in parts.
pub data Sample { stable: Tally = Tally {}, update: Tally = Tally {}, expected: i128 = 0 }

pub fn Sample.minus(self, other: Sample) -> Sample {
  Sample {
    stable: @stable.minus(other.stable),
    update: @update.minus(other.update),
    expected: @expected - other.expected,
  }
}

// A period that straddles the start of a stage is left out, since some of its sign-ins belong to
// the stage before, and there's no telling which.
pub fn counts_toward(period: Period, since: Moment, method: Method) -> Bool {
  claim result == (period.speaks_for(method) and period.span.from >= since)

  period.span.from >= since and period.speaks_for(method)
}

// The stage's periods that are set aside for a method, whether or not they're complete.
pub fn set_aside(periods: [Period], since: Moment, method: Method) -> List<Span> {
  periods.filter(it => it.span.from >= since and it.set_aside.has(method)).map(it => it.span)
}

// What a period says of one cell. A missing count adds nothing.
pub fn reported(period: Period, cell: Cell) -> Tally {
  counts = period.cells.get(cell) else return Tally {}
  Tally { successes: counts.successes, failures: counts.failures }
}

fn counted(period: Period, since: Moment, cell: Cell) -> Tally {
  if counts_toward(period, since, cell.0) { reported(period, cell) } else { Tally {} }
}

// The update's attempts in a period, times that period's old failure rate. It's rounded up to a
// whole part, so that a rise that's exactly at the tolerance is never taken to be over it.
fn expected_in(period: Period, since: Moment, method: Method) -> i128 {
  spec old_ones = counted(period, since, (method, :stable))
  spec attempts = counted(period, since, (method, :update)).sign_ins()
  claim if old_ones.is_silent() {
    result == 0
  } else {
    0
      <= result * old_ones.sign_ins() - parts_per_failure * attempts * old_ones.failures
      < old_ones.sign_ins()
  }

  if not counts_toward(period, since, method) { return 0 }
  stable = reported(period, (method, :stable))
  if stable.sign_ins() == 0 { return 0 }
  parts = parts_per_failure * reported(period, (method, :update)).sign_ins() * stable.failures
  (parts + stable.sign_ins() - 1) / stable.sign_ins()
}

// How long a method has waited: its successes on the update, in the stage's complete periods that
// aren't set aside for it.
pub spec fn waited(periods: [Period], since: Moment, method: Method) -> Int {
  periods.sum(period => match period.cells.get((method, :update)) {
    some(counts) if period.speaks_for(method) and period.span.from >= since => counts.successes
    else => 0
  })
}

pub proof fn a_wait_needs_a_success(periods: [Period], since: Moment, method: Method) {
  claim if waited(periods, since, method) > 0 {
    any period in periods { reported(period, (method, :update)).successes > 0 }
  }

  if periods.size > 0 {
    a_wait_needs_a_success(periods[..periods.size - 1], since, method)
  }
}

// Whether a tally has all of a cell's counts from the stage's counted periods, and no others.
spec fn Tally.is_total_of(self, periods: [Period], since: Moment, cell: Cell) -> Bool {
  whole = periods.filter(it => it.speaks_for(cell.0) and it.span.from >= since)
  @successes == whole.sum(it => it.cells.get(cell)?.successes else 0)
    and @failures == whole.sum(it => it.cells.get(cell)?.failures else 0)
}

pub fn tally(periods: [Period], since: Moment, cell: Cell) -> Tally {
  Tally {
    successes: periods.sum(period => counted(period, since, cell).successes),
    failures: periods.sum(period => counted(period, since, cell).failures),
  }
}

pub fn sample(periods: [Period], since: Moment, method: Method) -> Sample {
  claim result.update.successes == waited(periods, since, method)
  claim result.stable.is_total_of(periods, since, (method, :stable))
  claim result.update.is_total_of(periods, since, (method, :update))
  claim result.expected == periods.sum(it => expected_in(it, since, method))

  Sample {
    stable: tally(periods, since, (method, :stable)),
    update: tally(periods, since, (method, :update)),
    expected: periods.sum(it => expected_in(it, since, method)),
  }
}

// The sample before each period, and after the last. Any run's sample is then one subtraction.
pub fn running_totals(periods: [Period], since: Moment, method: Method) -> List<Sample> {
  claim result.size == periods.size + 1
  claim every end in 0..=periods.size {
    every start in 0..=end {
      result[end].minus(result[start]) == sample(periods[start..end], since, method)
    }
  }

  claim every end, total in result {
    total.update.successes == waited(periods[..end], since, method)
  }

  stable = running_tallies(periods, since, (method, :stable))
  update = running_tallies(periods, since, (method, :update))
  expected = running_expected(periods, since, method)
  List.filled_by(stable.size, i => Sample {
    stable: stable[i],
    update: update[i],
    expected: expected[i],
  })
}

fn running_expected(periods: [Period], since: Moment, method: Method) -> List<i128> {
  claim result.size == periods.size + 1
  claim every end in 0..=periods.size {
    every start in 0..=end {
      result[end] - result[start] == periods[start..end].sum(it => expected_in(it, since, method))
    }
  }

  var totals: List<i128> = [0]
  for i, period in periods { totals.push(totals[i] + expected_in(period, since, method)) }

  totals
}

fn running_tallies(periods: [Period], since: Moment, cell: Cell) -> List<Tally> {
  claim result.size == periods.size + 1
  claim every end in 0..=periods.size {
    every start in 0..=end {
      result[end].minus(result[start]) == tally(periods[start..end], since, cell)
    }
  }

  claim every end, total in result {
    total.successes == periods[..end].sum(it => counted(it, since, cell).successes)
  }

  var totals: List<Tally> = [Tally {}]
  for i, period in periods {
    invariant totals.size == i + 1
    invariant every end in 0..=i {
      totals[end].successes == periods[..end].sum(it => counted(it, since, cell).successes)
        and totals[end].failures == periods[..end].sum(it => counted(it, since, cell).failures)
    }

    totals.push(totals[i].plus(counted(period, since, cell)))
  }

  totals
}

// Wherever a period with a missing count falls, the evidence is the same as without it.
pub proof fn missing_data_adds_nothing(
  earlier: [Period],
  gappy: Period,
  later: [Period],
  since: Moment,
  method: Method,
) {
  require any cell: Cell { not gappy.cells.has(cell) }
  require earlier.size + later.size < Size.max_items()
  claim sample(earlier + [gappy] + later, since, method) == sample(earlier + later, since, method)
}

// Wherever a period that's set aside falls, that method's evidence is the same as without it.
pub proof fn set_aside_adds_nothing(
  earlier: [Period],
  aside: Period,
  later: [Period],
  since: Moment,
  method: Method,
) {
  require aside.set_aside.has(method)
  require earlier.size + later.size < Size.max_items()
  claim sample(earlier + [aside] + later, since, method) == sample(earlier + later, since, method)
}

// A method's evidence depends on no outages but those that name it.
pub proof fn other_outages_change_nothing(
  periods: [Period],
  these: [Outage],
  those: [Outage],
  since: Moment,
  method: Method,
) {
  require every it in these { those.has(it) or not it.methods.has(method) }
  require every it in those { these.has(it) or not it.methods.has(method) }
  claim sample(outage.set_aside(periods, these), since, method)
    == sample(outage.set_aside(periods, those), since, method)

  spec a = outage.set_aside(periods, these)
  spec b = outage.set_aside(periods, those)
  same_marks_give_the_same_sample(a, b, since, method)
}

proof fn same_marks_give_the_same_sample(a: [Period], b: [Period], since: Moment, method: Method) {
  require a.size == b.size
  require every i in 0..a.size {
    a[i].span == b[i].span
      and identical(a[i].cells, b[i].cells)
      and a[i].set_aside.has(method) == b[i].set_aside.has(method)
  }

  claim tally(a, since, (method, :stable)) == tally(b, since, (method, :stable))
  claim tally(a, since, (method, :update)) == tally(b, since, (method, :update))
  claim a.sum(it => expected_in(it, since, method)) == b.sum(it => expected_in(it, since, method))

  prove every i in 0..a.size {
    counted(a[i], since, (method, :stable)) == counted(b[i], since, (method, :stable))
  }

  prove every i in 0..a.size {
    counted(a[i], since, (method, :update)) == counted(b[i], since, (method, :update))
  }

  prove every i in 0..a.size {
    expected_in(a[i], since, method) == expected_in(b[i], since, method)
  }

  if a.size > 0 {
    same_marks_give_the_same_sample(a[..a.size - 1], b[..a.size - 1], since, method)
  }
}
