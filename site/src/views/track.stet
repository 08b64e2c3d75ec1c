// The stages in a line, and how far along them the update is.
import ../desk

pub view Track() {
  live reached = desk.rollout.audience().percent()

  <ol id="track" aria-label="Stages">
    for share in desk.rollout.plan.stages.map(it => Int(it.share)) + [100] {
      <li
        class.behind={share < @reached}
        aria-current={if share == @reached { "step" } else { none }}
      >
        if share == 100 { "Everyone" } else { "{share}%" }
        if share == @reached and share < 100 { <span class="wide-only">" of users, now"</span> }
      </li>
    }
  </ol>
}
