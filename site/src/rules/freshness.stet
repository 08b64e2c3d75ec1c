// The age limit: counts only speak for the present for so long.
import ./evidence
import ./period { Method }
import ./plan { AgeLimit }
import ./trial { Trial }

// Whether a method has a success on the update in a counted period that ended no more than the age
// limit before `at`.
pub spec fn is_fresh(trial: Trial, method: Method, age_limit: AgeLimit, at: Moment) -> Bool {
  any period in trial.periods {
    period.speaks_for(method)
      and period.span.from >= trial.since
      and at.ms() - period.span.to.ms() <= age_limit * 60 * 60 * 1000
      and period.cells.get((method, :update)) is some(counts)
      and counts.successes > 0
  }
}

// The methods whose counts are too old to widen on, or that have no successes yet.
pub fn stale(trial: Trial, age_limit: AgeLimit, at: Moment) -> List<Method> {
  claim every method: Method { result.has(method) != is_fresh(trial, method, age_limit, at) }
  claim result.is_empty() == every method: Method { is_fresh(trial, method, age_limit, at) }

  Method.all.filter(method => {
    not trial.periods.any(it => {
      at.ms() - it.span.to.ms() <= age_limit * 1h.ms()
        and evidence.counts_toward(it, trial.since, method)
        and evidence.reported(it, (method, :update)).successes > 0
    })
  })
}
