// The days on which no step forward may be taken.
import icons { Icon }
import widgets/toasts
import ../desk
import ../rules/calendar { Blackout, LeadDays, lead_days_range }
import ../rules/typing { BlackoutEntry }
import ../words

pub view Blackouts(edit entry: BlackoutEntry) {
  live closed = desk.rollout.calendar

  // The field has a plain Int, so that a number that's out of range gets this far.
  live lead_days: Int = @closed.lead_days

  <section id="blackouts" class="card stack" tabindex="-1">
    <h2>"Blackout dates"</h2>
    <p class="muted">"No stage begins on these days. You can always retreat."</p>
    <ul class="list">
      // A row that moves up gets a new button, which ignores the rest of a double click.
      for i, blackout in @closed.blackouts key (i, blackout) {
        <li>
          <div>{blackout.reason}<small>"{words.days(blackout)} {blackout.last.year}"</small></div>
          <button
            class="ghost icon"
            aria-label="Remove {blackout.reason}"
            on.click={remove(blackout)}
          >
            <Icon name={icons.x}/>
          </button>
        </li>
      }
    </ul>
    <NewBlackout entry={edit @entry}/>
    <label>
      "Days to keep clear before each blackout"
      <input
        aria-label="Days to keep clear before each blackout"
        inputmode="numeric"
        value={@lead_days}
        on.change={set_lead_days(value)}
      />
      <small>"From {lead_days_range} whole days."</small>
    </label>
    <label>
      <input
        type="checkbox"
        role="switch"
        checked={@closed.skips_weekends}
        on.change={desk.change(it => it.calendar.skips_weekends = checked)}
      />
      "Keep weekends clear"
    </label>
  </section>
}

view NewBlackout(edit entry: BlackoutEntry) {
  var problem: Text? = none

  fn submit() {
    from = @entry.first else {
      @problem = "Choose its first day."
      return
    }

    to = @entry.last else from
    if to < from {
      @problem = "Its last day can't be before its first."
      return
    }

    add(Blackout {
      reason: if @entry.reason.is_blank() { "Freeze" } else { @entry.reason.trim() },
      first: from,
      last: to,
    })

    @entry = BlackoutEntry {}
    @problem = none
  }

  <form aria-label="New blackout" on.submit={submit()}>
    <label class="whole">
      "Reason" <input maxlength="60" placeholder="Freeze" value={edit @entry.reason}/>
    </label>
    <label>"First day" <input type="date" value={edit @entry.first}/></label>
    <label>"Last day, if later" <input type="date" value={edit @entry.last}/></label>
    if @problem is some(problem) { <p class="whole alert danger" role="alert">{problem}</p> }
    <div class="whole"><button><Icon name={icons.plus}/>"Add a blackout"</button></div>
  </form>
}

fn set_lead_days(typed: Int) {
  days = LeadDays.of(typed) else {
    toasts.show("Keep from {lead_days_range} days clear before each blackout.", kind: :error)
    return
  }

  desk.change(it => it.calendar.lead_days = days)
}

fn add(blackout: Blackout) {
  desk.change(it => {
    if not it.calendar.blackouts.has(blackout) { it.calendar.blackouts.push(blackout) }
    it.calendar.blackouts.sort_by(other => other.first)
  })
}

fn remove(blackout: Blackout) {
  desk.change(it => it.calendar.blackouts.retain(other => other != blackout))
}
