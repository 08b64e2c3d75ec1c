// The evidence behind the board's advice.
import ../desk
import ../rules/evidence
import ./chart { Chart }
import ./method_card { MethodCard }
import ./weeks { Weeks }

pub view Overview() {
  if desk.stage is some(status) {
    <div class="methods">
      for i, finding in status.assessment.findings {
        <MethodCard
          finding={finding}
          state={status.states[i]}
          outlook={status.outlooks[i]}
          set_aside={evidence.set_aside(desk.periods, status.running.since, finding.method).size}
          is_in_outage={status.is_in_outage}
        />
      }
    </div>
  }
  <div class="time">
    if desk.stage is some(status) { <Chart status={status}/> } else { <Guide/> }
    <Weeks opening={desk.opening}/>
  </div>
}

view Guide() {
  <section class="card stack">
    <h2>"How a rollout goes"</h2>
    <ol>
      <li>"Under Plan, set the stages, each method's minimum and the blackout dates."</li>
      <li>"Give the update to the first share of users, and record the start."</li>
      <li>"Paste the counts for each period as they come. Pasting one twice does no harm."</li>
      <li>"Hold, widen or retreat, as the board says."</li>
    </ol>
    <p class="muted">
      "Counts from before the start never pass a stage, but they do teach the forecast when your "
      "service is busy. A day or two of them is worth pasting, with zeros for the new version."
    </p>
  </section>
}
