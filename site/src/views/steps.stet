// The steps that have been recorded, each with the evidence of the stage that it ended.
import widgets/toasts
import ../desk
import ../rules/evidence
import ../rules/period { Method, Period, ended_by }
import ../rules/rollout { Step }
import ../words

pub view Steps() {
  live steps = desk.rollout.steps

  if @steps.is_empty() { <p class="empty">"No steps have been recorded yet."</p> }
  <ol id="steps" class="list" tabindex="-1">
    for i, step in reverse @steps key i {
      previous = copy @steps.get(i - 1)
      <li>
        <div>
          <strong>"{title(step, previous)} on {words.moment(step.at)}"</strong>
          if previous is some(before) and before.to is :share(_) {
            <small>{grounds(desk.periods, before.at, step.at)}</small>
            outages = desk.rollout.outages.filter(it => it.overlaps(before.at, step.at))
            if not outages.is_empty() {
              <small>"Outages in that stage: {outages.map(words.named).join(", ")}."</small>
            }
          }
        </div>
        if i == @steps.size - 1 { <button on.click={take_back()}>"Erase this step"</button> }
      </li>
    }
  </ol>
}

fn title(step: Step, previous: Step?) -> Text {
  if step.to == :nobody { return "Withdrawn" }
  verb = if (previous?.to else :nobody) == :nobody { "Started at" } else { "Widened to" }
  "{verb} {words.audience(step.to)}"
}

fn grounds(periods: [Period], since: Moment, until: Moment) -> Text {
  ended = ended_by(periods, until)
  parts = Method.all.map(method => {
    update = evidence.sample(ended, since, method).update
    "{method.name} {update.failures.with_commas()} of {update.sign_ins().with_commas()}"
  })

  "Failures on the new version in the stage before: {parts.join(", ")}."
}

fn take_back() {
  desk.change(it => it.take_back_step()) catch e { toasts.show(words.refusal(e), kind: :error) }
}
