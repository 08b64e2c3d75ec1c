// The stages and their standard of proof. Nothing changes until the whole plan is saved, so a
// half-typed minimum can't pass a stage.
import icons { Icon }
import ../desk
import ../rules/draft { Draft, Flaw }
import ../rules/intervals { Confidence }
import ../rules/plan
import ../rules/rollout { Refusal }
import ../rules/typing { PlanEntry }
import ../words

pub view PlanForm(edit entry: PlanEntry) {
  var problem: Text? = none
  live saved = Draft(desk.rollout.name, desk.rollout.plan)
  live is_changed = @entry.is_changed()

  task follow_saved_plan {
    restart on @saved, @is_changed

    @entry.follow(@saved)
  }

  fn start_over() {
    @entry = PlanEntry(@saved)
    @problem = none
  }

  fn save() {
    title: Text = @entry.form.name.trim()
    {
      if title.is_empty() { fail Flaw.blank_field }
      revised = @entry.form.finish()
      desk.change(it => {
        it.replan(revised)
        it.name = copy title
      })

      start_over()
    } catch e {
      @problem = match e {
        Flaw(flaw) => flaw.explanation
        Refusal(refusal) => words.refusal(refusal)
      }
    }
  }

  <form id="plan" class="card" aria-label="Stages and tolerance" on.submit={save()}>
    <h2>"Stages and tolerance"</h2>
    <label>"Name of the update" <input maxlength="80" value={edit @entry.form.name}/></label>
    <Stages form={edit @entry.form}/>
    <small class="muted">"{Flaw.share.explanation} {Flaw.minimum.explanation}"</small>
    <div class="pair">
      <label>
        "Tolerated rise in failures"
        <input
          aria-label="Tolerated rise in failures"
          inputmode="decimal"
          value={edit @entry.form.tolerance}
        />
        <small>"From {plan.tolerance_range}. At 1.5, a rate of 2% may become 3.5%."</small>
      </label>
      <label>
        "Confidence"
        <select aria-label="Confidence" value={edit @entry.form.confidence}>
          for choice in Confidence.all { <option value={choice.name}>"{choice.percent}%"</option> }
        </select>
        <small>"Each paste is another chance of a fluke, so keep this high."</small>
      </label>
      <label>
        "Age limit for counts"
        <input
          aria-label="Age limit for counts"
          inputmode="numeric"
          value={edit @entry.form.age_limit}
        />
        <small>
          "From {plan.age_limit_range}. To widen, each method needs a successful sign-in this recent."
        </small>
      </label>
    </div>
    if @problem is some(problem) { <p class="alert danger" role="alert">{problem}</p> }
    if @is_changed and @entry.base != @saved {
      <p class="alert warning" role="alert">
        "The saved plan has changed since you began. Saving this one will replace it."
      </p>
    }
    <div class="row">
      <button class="primary" disabled={not @is_changed}>"Save the plan"</button>
      if @is_changed {
        <button type="button" on.click={start_over()}>"Discard changes"</button>
        <span class="status warning">"Not saved yet"</span>
      }
    </div>
  </form>
}

view Stages(edit form: Draft) {
  <div class="stages" tabindex="-1">
    for heading in ["% of users", "Card minimum", "Phone minimum", "App minimum", ""] {
      <span aria-hidden="true">{heading}</span>
    }
    for i, row in @form.rows {
      stage = "Stage {i + 1}"
      <input inputmode="numeric" aria-label="{stage} share" value={edit @form.rows[i].share}/>
      <input inputmode="numeric" aria-label="{stage} card" value={edit @form.rows[i].card}/>
      <input inputmode="numeric" aria-label="{stage} phone" value={edit @form.rows[i].phone}/>
      <input inputmode="numeric" aria-label="{stage} app" value={edit @form.rows[i].app}/>
      <button
        type="button"
        class="ghost icon"
        aria-label="Remove stage {i + 1}"
        disabled={@form.rows.size == 1}
        on.click={@form.remove_row(row.id)}
      >
        <Icon name={icons.x}/>
      </button>
    }
    <button type="button" class="add" on.click={@form.add_row()}>
      <Icon name={icons.plus}/>"Add a stage"
    </button>
  </div>
}
