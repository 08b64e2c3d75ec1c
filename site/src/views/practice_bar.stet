// The controls of the made-up service.
import icons { Icon }
import ../desk

pub view PracticeBar() {
  <aside class="row" aria-label="Practice">
    <p><strong>"This is a practice rollout."</strong>" Let time pass, and see what it decides."</p>
    <label>
      <input
        type="checkbox"
        role="switch"
        checked={desk.example.breaks_phones}
        on.change={desk.break_phones(checked)}
      />
      "Break phone sign-ins"
    </label>
    <label>
      <input
        type="checkbox"
        role="switch"
        checked={desk.example.are_cards_down}
        on.change={desk.take_cards_down(checked)}
      />
      "Take card sign-ins down"
    </label>
    <button class="small" on.click={desk.skip_ahead(3)}>
      <Icon name={icons.play}/>"Skip 3 hours"
    </button>
    <button class="small" on.click={desk.skip_ahead(24)}>
      <Icon name={icons.fast_forward}/>"Skip a day"
    </button>
    <button class="small" on.click={desk.restart_practice()}>
      <Icon name={icons.rotate_ccw}/>"Reset"
    </button>
  </aside>
}
