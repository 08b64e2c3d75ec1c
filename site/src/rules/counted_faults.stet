// Finds a counted fault: three hours that would call for a retreat by themselves. Days of good
// counts can hide one in a stage's totals.
import ./evidence
import ./period { Method }
import ./recent { Window }
import ./trial { Trial }
import ./verdict { risk }

pub spec fn is_fault(window: Window, trial: Trial, method: Method) -> Bool {
  totals = evidence.running_totals(trial.periods, trial.since, method)
  0 <= window.start <= window.end < totals.size
    and window.end <= trial.periods.size
    and risk(totals[window.end].minus(totals[window.start]), trial.standard) == :beyond
}

pub fn latest(trial: Trial, method: Method) -> Window? {
  claim if result is some(found) {
    recent.windows(trial.periods, method).has(found) and is_fault(found, trial, method)
  }

  claim every it in recent.windows(trial.periods, method) {
    if is_fault(it, trial, method) { result is some(found) and it.end <= found.end }
  }

  totals = evidence.running_totals(trial.periods, trial.since, method)
  recent.windows(trial.periods, method)
    .filter(it => risk(totals[it.end].minus(totals[it.start]), trial.standard) == :beyond)
    .max_by(it => it.end)
}
