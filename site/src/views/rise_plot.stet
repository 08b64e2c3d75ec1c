// The interval for the rise in failures, drawn against the tolerance that it has to stay under.
import ../rules/intervals { Interval }
import ../rules/plan { Standard }
import ../words

pub view RisePlot(rise: Interval, standard: Standard) {
  live low = position(rise.low, standard)
  live high = position(rise.high, standard)

  <figure>
    <figcaption>
      "Change in failures: "
      <strong>"{words.points(rise.low)} to {words.points(rise.high)} points"</strong>
    </figcaption>
    <div class="plot" aria-hidden="true">
      <span class="mark" style.left="{position(0.0, standard)}%">"0"</span>
      <span class="mark limit" style.left="{position(standard.limit(), standard)}%">
        "{words.points(standard.limit())} tolerated"
      </span>
      <span class="interval" style.left="{@low}%" style.right="{100 - @high}%"></span>
      <span class="estimate" style.left="{position(rise.estimate, standard)}%"></span>
    </div>
  </figure>
}

// A percentage of the plot's width. Every method has the same scale, on which a fifth of the width
// is one tolerance, and whatever is off the scale stops at its edge.
fn position(rise: F64, standard: Standard) -> Int {
  (40.0 + 20.0 * rise / standard.limit()).round().to_int_clamped(0, 100)
}
