// Each method's way toward its minimum. A quiet night shows as a level stretch.
import ../desk
import ../rules/evidence
import ../rules/forecast { Point }
import ../rules/period { Method, Span, joined }
import ../rules/status { Status }
import ../rules/tallinn
import ../rules/timeline
import ../words

pub view Chart(status: Status) {
  live since = status.running.since
  live shown = timeline.window(status, desk.now)
  live top = height(status)

  <section id="chart" class="card">
    <h2>"The wait, in successful sign-ins"</h2>
    <p class="muted">
      "This stage began on {words.moment(@since)}. "
      if status.reported_until > @since {
        "Counts run to {words.moment(status.reported_until)}."
      } else {
        "It has no counts yet."
      }
    </p>
    <div
      class="plot"
      role="img"
      aria-label="Each method's successes over time, against its minimum"
    >
      for night in timeline.nights(@shown) key night.from {
        <Band class="night" span={night} shown={@shown}/>
      }
      for gap in timeline.gaps(desk.periods, @since) key gap.from {
        <Band class="gap" span={gap} shown={@shown}/>
      }
      for method in Method.all {
        for run in joined(evidence.set_aside(desk.periods, @since, method)) key run.from {
          <Band class="aside by-{method.name}" span={run} shown={@shown}/>
        }
      }
      <span class="minimum" style.bottom="{in_percent(100.0 / F64(@top))}%"></span>
      <span class="now" style.right="{100.0 - across(desk.now, @shown)}%">"Now"</span>
      <Lines status={status} shown={@shown}/>
      for tick in timeline.ticks(@shown) {
        <span class="tick" style.left="{across(tick, @shown)}%">{tick_label(tick)}</span>
      }
    </div>
    <ul>
      for method in Method.all {
        <li><i class="line by-{method.name}"></i>{method.label}</li>
      }
      <li><i class="line dashed"></i>"Forecast"</li>
      <li><i class="line goal"></i>"Each one's minimum"</li>
      <li><i class="night"></i>"Night"</li>
      <li><i class="gap"></i>"Not counted"</li>
      if not desk.rollout.outages.is_empty() { <li><i class="aside"></i>"Set aside"</li> }
    </ul>
  </section>
}

view Band(span: Span, shown: Span, ...div) {
  <div
    style.left="{across(span.from, shown)}%"
    style.right="{100.0 - across(span.to, shown)}%"
    ...
  ></div>
}

// Heights are percentages of the minimum, and are negative because an SVG's y runs downward.
view Lines(status: Status, shown: Span) {
  <svg viewBox="0 -{height(status)} 100 {height(status)}" preserveAspectRatio="none">
    for outlook in status.outlooks {
      minimum = status.running.stage.minimum(outlook.method)
      seen = timeline.progress(desk.periods, status.running.since, outlook.method)
      <g class="by-{outlook.method.name}">
        <polyline class="seen" points={coordinates(seen, minimum, shown)}/>
        <polyline class="dashed" points={coordinates(outlook.path, minimum, shown)}/>
      </g>
    }
  </svg>
}

// The plot grows to keep the slowest method in sight. The others may run off its top.
fn height(status: Status) -> Int {
  percentages = status.assessment.findings.map(it => it.sample.update.successes * 100 / it.minimum)
  max(125, (percentages.min() else 0) * 8 / 5)
}

fn coordinates(points: [Point], minimum: Int, shown: Span) -> Text {
  points
    .filter(it => it.at <= shown.to)
    .map(it => "{across(it.at, shown)},-{in_percent(it.sign_ins / F64(minimum))}")
    .join(" ")
}

fn across(at: Moment, shown: Span) -> F64 {
  in_percent((F64((at - shown.from).ms()) / F64((shown.to - shown.from).ms())).clamp(0.0, 1.0))
}

fn in_percent(fraction: F64) -> F64 { (fraction * 10_000.0).round() / 100.0 }

fn tick_label(tick: Moment) -> Text {
  tallinn.format(if tallinn.local(tick).time.hour == 0 { "%-d %b" } else { "%H:%M" }, tick)
}
