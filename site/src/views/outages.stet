// The times when a provider was down, and the forms that mark and end one.
import icons { Icon }
import ../desk
import ../rules/outage { Flaw, Outage }
import ../rules/period { Method }
import ../rules/typing { BadEntry, OutageEntry }
import ../words
import ./time_dialog { TimeDialog }

pub view Outages(edit entry: OutageEntry) {
  var ending: Outage? = none

  <div class="outages">
    <section id="outages" class="card stack" tabindex="-1">
      <h2>"Marked outages"</h2>
      <p class="muted">
        "A period that overlaps one is set aside for its methods, on both versions."
      </p>
      if desk.rollout.outages.is_empty() { <p class="empty">"No outages have been marked."</p> }
      <ul class="list">
        // Each outage has its own buttons, so a double click can't go on to the row that moves up.
        for i, outage in reverse desk.rollout.outages key (i, outage) {
          <li>
            <div>{outage.reason}<small>"For {words.extent(outage)}"</small></div>
            if outage.to is none {
              <button aria-label="End {outage.reason}" on.click={ask_to_end(outage)}>"End"</button>
            }
            <button
              class="ghost icon"
              aria-label="Remove {outage.reason}"
              on.click={remove(outage)}
            >
              <Icon name={icons.x}/>
            </button>
          </li>
        }
      </ul>
    </section>
    <NewOutage entry={edit @entry}/>
  </div>
  if @ending is some(outage) { <EndDialog outage={outage} on.close={@ending = none}/> }

  fn ask_to_end(outage: Outage) {
    desk.check_clock()
    @ending = outage
  }
}

view NewOutage(edit entry: OutageEntry) {
  var problem: Text? = none

  fn start_over() {
    @entry = OutageEntry {}
    @problem = none
  }

  fn save() {
    desk.check_clock()
    outage = @entry.finish(desk.now) catch e {
      @problem = match e {
        Flaw(flaw) => flaw.explanation
        BadEntry(bad) => bad.explanation
      }

      return
    }

    desk.change(it => it.mark_outage(outage))
    start_over()
  }

  <form id="new-outage" class="card" aria-label="Mark an outage" on.submit={save()}>
    <h2>"Mark an outage"</h2>
    <fieldset>
      <legend>"What was down"</legend>
      <div class="row">
        for method in Method.all {
          <label>
            <input
              type="checkbox"
              checked={@entry.methods.has(method)}
              on.change={@entry.choose(method, checked)}
            />
            {method.label}
          </label>
        }
      </div>
    </fieldset>
    <label>"Reason" <input id="outage-reason" value={edit @entry.reason}/></label>
    <label>
      "Start, in Tallinn time"
      <input placeholder="YYYY-MM-DD HH:MM" value={edit @entry.from}/>
    </label>
    <label>
      "End, or blank if it's still going on"
      <input placeholder="YYYY-MM-DD HH:MM" value={edit @entry.to}/>
    </label>
    if @problem is some(problem) { <p class="alert danger" role="alert">{problem}</p> }
    <div class="row">
      <button class="primary">"Save the outage"</button>
      if @entry != OutageEntry {} {
        <button type="button" on.click={start_over()}>"Discard"</button>
      }
    </div>
  </form>
}

view EndDialog(outage: Outage, on.close) {
  var problem: Text? = none

  fn record(at: Moment) {
    now = desk.now
    chosen = copy outage
    desk.change(it => it.end_outage(chosen, at, now)) catch e {
      @problem = e.explanation
      return
    }

    on.close()
  }

  <TimeDialog
    name="End an outage"
    question="When it ended"
    accept="End the outage"
    problem={edit @problem}
    on.time={record(value)}
    on.close={on.close()}
  >
    <h2>"End “{outage.reason}”"</h2>
    <p>"It began on {words.moment(outage.from)}."</p>
  </TimeDialog>
}

fn remove(outage: Outage) {
  desk.change(it => it.outages.retain(other => other != outage))
}
