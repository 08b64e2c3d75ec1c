// Finds uncounted faults: those in the periods that a stage doesn't count. An update may break
// sign-ins and their reporting at once, or break them in the very period in which its stage began.
import ./evidence { Sample, Tally, counts_toward, reported }
import ./period { Method, Period }
import ./plan { Standard }
import ./trial { Trial }
import ./verdict { risk }

// Whether an uncounted period would call for a retreat by itself, going by its own old counts or
// by those and the stage's. One that's set aside goes by its own alone, if it has any. No other
// uncounted period has any say in this.
pub spec fn is_fault_alone(period: Period, trial: Trial, method: Method) -> Bool {
  stable = reported(period, (method, :stable))
  update = reported(period, (method, :update))
  counted = evidence.tally(trial.periods, trial.since, (method, :stable))
  period.span.to > trial.since
    and (period.span.from < trial.since or not period.speaks_for(method))
    and (risk(Sample { stable, update }, trial.standard) == :beyond
      or ((not period.set_aside.has(method) or stable.is_silent())
        and risk(Sample { stable: counted.plus(stable), update }, trial.standard) == :beyond))
}

// The old counts that a run of periods is held against: just its own, or also its own plus the
// stage's, in which case either is enough.
type Against = own_alone | stage_too(counted: Tally)

// The uncounted periods since the last fault. `usual` are held against the stage's old counts too,
// and `aside` only against their own. `risen` are the latest in a row, of either kind, that each
// failed more than is tolerated. Mixing in any others would hold an outage's failures against the
// old counts of a time when there was none.
data Runs { usual: List<Sample> = [], aside: List<Sample> = [], risen: List<Sample> = [] }

// Adds a period, and says whether a fault shows at it. `counted` is the stage's old counts, and
// `nearest` is the period's own, or those of the nearest period that has any.
fn Runs.add(
  edit self,
  sample: Sample,
  is_set_aside: Bool,
  counted: Tally,
  nearest: Tally,
  standard: Standard,
) -> Bool {
  if has_risen(Sample { stable: nearest, update: sample.update }, standard) {
    @risen.push(sample)
  } else if sample.update.sign_ins() > 0 {
    @risen.clear()
  }

  if not is_set_aside or sample.stable.sign_ins() == 0 {
    @usual.push(sample)
    if ends_in_fault(@usual, :stage_too(counted), nearest, standard) { return true }
  }

  if is_set_aside {
    @aside.push(sample)
    if ends_in_fault(@aside, :own_alone, nearest, standard) { return true }
  }

  is_mixed = not @usual.is_empty() and not @aside.is_empty()
  is_mixed and sample.update.sign_ins() > 0 and ends_in_fault(@risen, :own_alone, nearest, standard)
}

// The position just after each uncounted period at which a fault showed, alone or with the
// uncounted periods before it. The search then begins afresh, so one fault can't be found again
// later.
pub fn ends(trial: Trial, method: Method) -> List<Int> {
  claim every end in result {
    0 < end <= trial.periods.size
      and trial.periods[end - 1].span.to > trial.since
      and not counts_toward(trial.periods[end - 1], trial.since, method)
  }

  claim every at, period in trial.periods {
    if is_fault_alone(period, trial, method) { result.has(at + 1) }
  }

  counted = evidence.tally(trial.periods, trial.since, (method, :stable))
  var nearest = first_old_counts(trial.periods, trial.since, method)
  var found = List<Int>(), open = Runs {}
  for at, period in trial.periods {
    invariant every i in 0..at {
      if is_fault_alone(trial.periods[i], trial, method) { found.has(i + 1) }
    }

    if period.span.to <= trial.since { continue }
    stable = reported(period, (method, :stable))
    if stable.sign_ins() > 0 { nearest = stable }
    if counts_toward(period, trial.since, method) { continue }

    sample = Sample { stable, update: reported(period, (method, :update)) }
    if open.add(sample, period.set_aside.has(method), counted, nearest, trial.standard) {
      found.push(at + 1)
      open = Runs {}
    }
  }

  found
}

fn first_old_counts(periods: [Period], since: Moment, method: Method) -> Tally {
  for period in periods {
    stable = reported(period, (method, :stable))
    if period.span.to > since and stable.sign_ins() > 0 { return stable }
  }

  Tally {}
}

// Tries the last sample, then the last two, and so on for as long as they fail more than is
// tolerated. So healthy ones before a fault can't hide it, and a healthy one is never its end.
fn ends_in_fault(samples: [Sample], against: Against, nearest: Tally, standard: Standard) -> Bool {
  spec is_last_a_fault = samples.last() is some(last)
    and (risk(Sample { stable: last.stable, update: last.update }, standard) == :beyond
      or (against is :stage_too(counted)
        and risk(Sample { stable: counted.plus(last.stable), update: last.update }, standard)
          == :beyond))
  claim if is_last_a_fault { result }

  var stable = Tally {}, update = Tally {}
  for i, sample in reverse samples {
    invariant if i == samples.size {
      stable == Tally {} and update == Tally {}
    } else {
      not is_last_a_fault
    }

    stable = stable.plus(sample.stable)
    update = update.plus(sample.update)

    // The stage's old counts are many, but an outage among them would excuse anything. So the run's
    // own are always tried.
    own = Sample { stable: if stable.sign_ins() > 0 { stable } else { nearest }, update }
    if risk(own, standard) == :beyond { return true }
    if against is :stage_too(counted) {
      pooled = Sample { stable: counted.plus(stable), update }
      if risk(pooled, standard) == :beyond { return true }
      if has_risen(pooled, standard) { continue }
    }

    if not has_risen(own, standard) { return false }
  }

  false
}

fn has_risen(sample: Sample, standard: Standard) -> Bool {
  Sample { stable, update, .. } = sample
  if stable.sign_ins() == 0 or update.sign_ins() == 0 { return false }
  F64(update.failures) / F64(update.sign_ins()) - F64(stable.failures) / F64(stable.sign_ins())
    > standard.limit()
}
