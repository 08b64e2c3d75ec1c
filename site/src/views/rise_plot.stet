// The interval for the rise in failures, drawn against the tolerance that it has to stay under.
import ../rules/intervals { Interval }
import ../rules/plan { Standard }
import ../words

pub view RisePlot(rise: Interval, standard: Standard) {
  // A fifth of the width is one tolerance, unless that would put the estimate off the plot.
  live unit = max(standard.limit(), rise.estimate.abs() / 1.6)
  live low = position(rise.low, @unit)
  live high = position(rise.high, @unit)

  <figure>
    <figcaption>
      "Change in failures: "
      <strong>"{words.points(rise.low)} to {words.points(rise.high)} points"</strong>
    </figcaption>
    <div class="plot" aria-hidden="true">
      <span class="mark zero" style.right="{100 - position(0.0, @unit)}%">"0"</span>
      <span class="mark limit" style.left="{position(standard.limit(), @unit)}%">
        "{words.points(standard.limit())} tolerated"
      </span>
      <span class="interval" style.left="{@low}%" style.right="{100 - @high}%"></span>
      <span class="estimate" style.left="{position(rise.estimate, @unit)}%"></span>
    </div>
  </figure>
}

// A percentage of the plot's width. An end that's off the scale stops at the edge.
fn position(rise: F64, unit: F64) -> Int {
  (40.0 + 20.0 * rise / unit).round().to_int_clamped(0, 100)
}
