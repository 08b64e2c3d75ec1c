import icons { Icon }
import ../desk

pub view TopBar() {
  <header>
    <span class="brand">
      <Icon name={icons.hourglass}/><span class="wide-only">"Rollout Waiting Room"</span>
    </span>
    <div class="row">
      <div class="segmented" role="group" aria-label="Rollout">
        <button aria-pressed={desk.is_practicing} on.click={desk.set_practicing(true)}>
          "Practice"
        </button>
        <button aria-pressed={not desk.is_practicing} on.click={desk.set_practicing(false)}>
          "My rollout"
        </button>
      </div>
      <button
        class="ghost"
        aria-label="Undo"
        disabled={not desk.can_undo}
        on.click={desk.undo_change()}
      >
        <Icon name={icons.undo_2}/><span class="wide-only">"Undo"</span>
      </button>
    </div>
  </header>
}
