// The waiting room's board: what to do, why, and when that may change.
import ../desk
import ../rules/forecast { Opening }
import ../rules/period { Method }
import ../rules/spotting { Sighting }
import ../rules/status { Status }
import ../rules/tallinn
import ../rules/verdict { Finding, Verdict }
import ../words
import ./step_dialog { Move, StepDialog, label, may_make }

table headline(advice: Verdict) -> Str {
  :hold    => "Hold"
  :widen   => "Widen"
  :retreat => "Retreat"
}

pub view Board(on.mark: Sighting) {
  var recording: Move? = none

  <section class="board dark" aria-label="Advice">
    <Signal lit={desk.stage?.advice}/>
    <div class="advice">
      <div aria-live="polite">
        <Advice/>
        if desk.late_harm is some(harm) {
          <p class="alert danger">
            "Look into {words.methods(harm.methods)} sign-ins. They failed too often in the "
            "{harm.share}% stage, as its counts now stand."
          </p>
        }
        for i, outage in desk.rollout.outages_going_on(desk.now) key i {
          <p class="going-on alert warning">"An outage is going on: {words.named(outage)}."</p>
        }
      </div>
      <Moves
        on.choose={
          desk.check_clock()
          @recording = value
        }
      />
    </div>
    if desk.stage is some(status) {
      <dl><Arrival status={status}/><NextStep opening={status.opening}/></dl>
    } else if desk.rollout.audience() == :nobody {
      <dl><NextStep opening={desk.opening}/></dl>
    }
    <Sightings on.mark={on.mark(value)}/>
  </section>
  if @recording is some(move) { <StepDialog move={move} on.close={@recording = none}/> }
}

view Advice() {
  if desk.stage is some(status) {
    <h2 class={status.advice.name}>{headline(status.advice)}</h2>
    <p id="reason">{reason(status)}</p>
    if desk.without_outages is some(sterner) {
      <p id="without-outages">
        "Without outages, it would be "<strong>{headline(sterner)}</strong>"."
      </p>
    }
    if not status.with_uncounted_fault.is_empty() {
      <p class="alert danger">
        "Look into {words.methods(status.with_uncounted_fault)} sign-ins. They failed too often in periods "
        "that aren't counted, for an outage, for missing data or for straddling the stage's start."
      </p>
    }
  } else if desk.rollout.audience() == :everyone {
    <h2 class="widen">"Complete"</h2>
    <p id="reason">"Everyone has the update."</p>
  } else if desk.rollout.steps.is_empty() {
    <h2>"Not started"</h2>
    <p id="reason">"Check the plan. Once the first users have the update, record the start."</p>
  } else {
    <h2>"Withdrawn"</h2>
    <p id="reason">"Everyone is on the old version. A new try counts its sign-ins from zero."</p>
  }
}

view Sightings(on.mark: Sighting) {
  live since = desk.rollout.running()?.since
  live found = if @since is some(it) { spotting.possible_outages(desk.periods, it) } else { [] }

  if not @found.is_empty() {
    <ul id="sightings" aria-label="Possible outages">
      for sighting in @found key sighting {
        name = "{sighting.method.name} outage, {words.span(sighting.span)}"
        <li>
          <span>"Possible {name}. A quarter or more failed on the old version."</span>
          <button class="small" aria-label="Mark it: {name}" on.click={on.mark(sighting)}>
            "Mark it"
          </button>
        </li>
      }
    </ul>
  }
}

view Moves(on.choose: Move) {
  live advice = desk.stage?.advice

  <div class="row">
    if desk.rollout.audience() == :nobody {
      <button class.urged={may_make(:start)} on.click={on.choose(:start)}>
        {label(:start, desk.rollout)}
      </button>
    } else {
      if @advice == :widen {
        <button class="urged widen" on.click={on.choose(:widen)}>
          {label(:widen, desk.rollout)}
        </button>
      }
      <button class="retreat" class.urged={@advice == :retreat} on.click={on.choose(:retreat)}>
        {label(:retreat, desk.rollout)}
      </button>
    }
  </div>
}

view Signal(lit: Verdict?) {
  <div class="signal" aria-hidden="true">
    for lamp in [Verdict.retreat, Verdict.hold, Verdict.widen] {
      <span class={lamp.name} class.lit={lit == lamp}></span>
    }
  </div>
}

view Arrival(status: Status) {
  live text = arrival(status, desk.now)

  <div id="arrival"><dt>"Enough evidence"</dt><dd>{@text.0}</dd><dd>{@text.1}</dd></div>
}

view NextStep(opening: Opening?) {
  <div id="next-step">
    <dt>"Next step, to {words.audience(desk.rollout.next_audience())}"</dt>
    if opening is some(found) {
      <dd>
        if found.day == tallinn.date(desk.now) { "Today" } else { {words.day(found.day)} }
      </dd>
      <dd>
        if found.detour is some(why) {
          "{words.day(tallinn.date(found.ready))} is {words.closure(why)}."
        } else {
          "No blackout is in the way."
        }
      </dd>
    } else {
      <dd>"No date"</dd>
    }
  </div>
}

fn reason(status: Status) -> Text {
  findings = status.assessment.findings
  if status.advice == :retreat {
    failing = findings.filter(it => it.risk == :beyond).map(it => it.method)
    return "Failures of {words.methods(failing)} sign-ins have risen by more than you tolerate."
  }

  if status.advice == :widen {
    return "Every method has reached its minimum, with failures inside your tolerance."
  }

  holds = reasons_to_hold(status)
  if holds.is_empty() { return "The stage has passed, but today is closed to steps." }
  holds.join(" ")
}

// The main thing that the stage is waiting for, and then each that its totals wouldn't show.
fn reasons_to_hold(status: Status) -> List<Text> {
  findings = status.assessment.findings
  short = findings.filter(it => it.shortfall() > 0).map(it => it.method)
  unsure = findings.filter(it => it.risk == :unsure).map(it => it.method)
  var said = List<Text>()
  if not status.worsening.is_empty() {
    said.push(words.worsening(status.worsening.map(it => it.method)))
  } else if not short.is_empty() {
    said.push("The new version needs more {words.methods(short)} sign-ins.")
  } else if not unsure.is_empty() {
    said.push("Every minimum is met, but {words.methods(unsure)} failures could still be too high.")
  }

  failed = methods_where(status, it => {
    it.shortfall() > 0 and it.sample.update.sign_ins() >= it.minimum
  })

  if not failed.is_empty() {
    said.push("Only successful {words.methods(failed)} sign-ins count toward a minimum.")
  }

  unlike = methods_where(status, it => it.is_held_like_with_like())
  if not unlike.is_empty() {
    said.push("Compared like with like, {words.methods(unlike)} failures are over your tolerance.")
  }

  stale = findings
    .filter(it => status.stale.has(it.method) and it.sample.update.successes > 0)
    .map(it => it.method)
  if not stale.is_empty() { said.push(words.stale(stale)) }
  if status.is_in_outage { said.push("There's no widening during an outage.") }
  said
}

// Looks both at the stage's totals and at the sign-ins since a fault.
fn methods_where(status: Status, is_so: fn(Finding) -> Bool) -> List<Method> {
  findings = status.assessment.findings + status.worsening
  Method.all.filter(method => findings.any(it => it.method == method and is_so(it)))
}

// A short answer, and a sentence that explains it.
fn arrival(status: Status, now: Moment) -> (Text, Text) {
  if status.is_in_outage and status.advice != :retreat {
    return ("No date", "Nothing is forecast until the outage has ended.")
  }

  if status.advice == :retreat or status.outlooks.all(it => it.goal == :reached) {
    return ("It's here", "Counts run to {words.moment(status.reported_until)}.")
  }

  ready = status.opening?.ready else return ("Can't tell yet", obstacle(status))
  if ready <= now {
    return ("Due by now", "Paste the latest counts to find out.")
  }

  slowest = status.outlooks.filter(it => it.arrival == ready).map(it => it.method)
  note = if status.outlooks.any(it => it.is_rough) {
    "This is rough until a whole day has been pasted."
  } else {
    "The longest wait is for {words.methods(slowest)} sign-ins."
  }

  ("About {words.moment(ready)}", note)
}

fn obstacle(status: Status) -> Text {
  doubtful = status.outlooks.filter(it => it.goal is :retreat(_) | :blocked(_)).map(it => it.method)
  if doubtful.is_empty() {
    return "Too few sign-ins have been reported to forecast from."
  }

  "At these failure rates, {words.methods(doubtful)} sign-ins won't pass."
}
