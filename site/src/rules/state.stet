// Where one method stands in the running stage. Its card and its forecast both go by this.
import ./period { Method }
import ./verdict { Finding }

// `waiting` is short of its minimum. `unclear` has that, but isn't known to be inside the
// tolerance. `stale` would have passed, but for the age limit.
pub type State = failing | worsening(recount: Finding) | waiting | unclear | stale | passed

// `worsening` and `stale` are the stage's own, which the advice went by.
pub fn State.new(finding: Finding, worsening: [Finding], stale: [Method]) -> State {
  if finding.risk == :beyond { return :failing }
  if worsening.first_where(it => it.method == finding.method) is some(recount) {
    return :worsening(recount)
  }

  if finding.shortfall() > 0 { return :waiting }
  if not finding.passes() { return :unclear }
  if stale.has(finding.method) { :stale } else { :passed }
}
