// Finds a counted fault: three hours that would call for a retreat by themselves. Days of good
// counts can hide one in a stage's totals.
import ./evidence
import ./period { Method, Period }
import ./plan { Standard }
import ./recent { Window }
import ./verdict { risk }

pub spec fn is_fault(
  window: Window,
  periods: [Period],
  since: Moment,
  method: Method,
  standard: Standard,
) -> Bool {
  totals = evidence.running_totals(periods, since, method)
  0 <= window.start <= window.end < totals.size
    and window.end <= periods.size
    and risk(totals[window.end].minus(totals[window.start]), standard) == :beyond
}

pub fn latest(periods: [Period], since: Moment, method: Method, standard: Standard) -> Window? {
  claim if result is some(found) {
    recent.windows(periods, method).has(found) and is_fault(found, periods, since, method, standard)
  }

  claim every it in recent.windows(periods, method) {
    if is_fault(it, periods, since, method, standard) {
      result is some(found) and it.end <= found.end
    }
  }

  totals = evidence.running_totals(periods, since, method)
  recent.windows(periods, method)
    .filter(it => risk(totals[it.end].minus(totals[it.start]), standard) == :beyond)
    .max_by(it => it.end)
}
