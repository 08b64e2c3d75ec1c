// One sign-in method's wait, and how its failure rate compares with the old version's.
import icons { Icon }
import ../desk
import ../rules/evidence { Tally }
import ../rules/forecast { Outlook }
import ../rules/intervals { Interval }
import ../rules/state { State }
import ../rules/verdict { Finding }
import ../words
import ./rise_plot { RisePlot }

pub view MethodCard(
  finding: Finding,
  state: State,
  outlook: Outlook,
  set_aside: Int,
  is_in_outage: Bool,
) {
  live successes = finding.sample.update.successes
  live timing = timing_of(outlook, is_in_outage, desk.now)

  <article id="method-{finding.method.name}" class="card by-{finding.method.name}">
    <header>
      match finding.method {
        :card => <Icon name={icons.id_card}/>
        :phone => <Icon name={icons.card_sim}/>
        :app => <Icon name={icons.smartphone}/>
      }
      <h3>"{finding.method.label} "<small class="muted">{finding.method.product}</small></h3>
      <Badge state={state}/>
    </header>
    <div>
      <small class="muted">"Successful on the new version"</small>
      <p class="count">
        <strong>{@successes.with_commas()}</strong>" of {finding.minimum.with_commas()} sign-ins"
      </p>
      <div class="gauge">
        <div style.width="{min(@successes * 100 / finding.minimum, 100)}%"></div>
      </div>
      <p class="outlook muted">{expectation(outlook, finding, state, @timing, desk.now)}</p>
      if not desk.rollout.outages.is_empty() {
        <p class="set-aside muted">
          "{set_aside.with_noun("period is", "periods are")} set aside in this stage."
        </p>
      }
    </div>
    if finding.comparison is some(comparison) {
      <RisePlot rise={comparison.rise} standard={desk.rollout.plan.standard}/>
      <dl>
        <Rate version="Old" tally={finding.sample.stable} rate={comparison.stable}/>
        <Rate version="New" tally={finding.sample.update} rate={comparison.update}/>
      </dl>
    } else {
      <p class="muted">"Failure rates are compared once both versions have had sign-ins."</p>
    }
  </article>
}

view Badge(state: State) {
  match state {
    :failing => <span class="badge danger">"Failing"</span>
    :worsening(_) => <span class="badge danger">"Worsening"</span>
    :waiting => <span class="badge warning">"Waiting"</span>
    :unclear => <span class="badge warning">"Unclear"</span>
    :stale => <span class="badge warning">"Stale"</span>
    :passed => <span class="badge success">"Passed"</span>
  }
}

view Rate(version: Str, tally: Tally, rate: Interval) {
  <div>
    <dt>{version}</dt>
    <dd><strong>{words.percent(rate.estimate)}</strong></dd>
    <dd class="muted">"{words.percent(rate.low)}–{words.percent(rate.high)}"</dd>
    <dd class="muted">
      "{tally.failures.with_commas()} of {tally.sign_ins().with_commas()} failed"
    </dd>
  </div>
}

fn expectation(outlook: Outlook, finding: Finding, state: State, timing: Str, now: Moment) -> Text {
  if state is :failing { return "The whole interval is over your tolerance." }
  if state is :worsening(recount) {
    return "{since_fault(recount)}\n{prospect(outlook, timing, now)}"
  }

  match outlook.goal {
    :reached => "The stage's totals are inside your tolerance."
    :refresh => "It needs a successful sign-in within the age limit.\n{timing}"
    :minimum(_) => "It needs {finding.shortfall().with_commas()} more.\n{timing}"
    :interval(goal) => "The interval needs about {goal.with_commas()} attempts.\n{timing}"
    :retreat(goal) => "It's on course for a retreat at {goal.with_commas()} attempts.\n{timing}"
    :blocked(:over_like_with_like) =>
      "Like with like, period by period, its failures are over your tolerance."
    :blocked(_) => "More sign-ins like these won't settle it."
  }
}

fn timing_of(outlook: Outlook, is_in_outage: Bool, now: Moment) -> Text {
  match outlook.arrival {
    some(arrival) if arrival <= now => "That's due by now."
    some(arrival) => "Expect that by {words.moment(arrival)}."
    none if is_in_outage => "There's no date during an outage."
    none => "There's too little traffic to say when."
  }
}

fn since_fault(recount: Finding) -> Text {
  if recount.shortfall() == 0 {
    return "Since its fault, its failures could still be too high."
  }

  "Its count began again after a fault.\nIt needs {recount.shortfall().with_commas()} more."
}

// Whether a worsening method will pass, and when.
fn prospect(outlook: Outlook, timing: Str, now: Moment) -> Text {
  if outlook.goal.attempts_to_pass() is none { return "At these failure rates, it won't pass." }
  if outlook.arrival is some(arrival) and arrival > now {
    return "It should pass by {words.moment(arrival)}."
  }

  timing
}
