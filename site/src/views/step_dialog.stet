// Records a step. The page moves no users itself, so it asks when the operator did.
import widgets/dialog
import ../desk
import ../rules/rollout { Rollout }
import ../rules/tallinn
import ../words

pub type Move = start | widen | retreat

pub fn label(move: Move, rollout: Rollout) -> Text {
  match move {
    :start => "Start at {words.audience(rollout.next_audience())}"
    :widen => "Widen to {words.audience(rollout.next_audience())}"
    :retreat => "Withdraw the update"
  }
}

// Whether a move that was made now would be recorded.
pub fn may_make(move: Move) -> Bool {
  match move {
    :start =>
      desk.rollout.audience() == :nobody and desk.rollout.calendar.is_open(tallinn.date(desk.now))
    :widen => desk.stage?.advice == :widen
    :retreat => desk.rollout.audience() != :nobody
  }
}

pub view StepDialog(move: Move, on.close) {
  var time = tallinn.write(desk.now)
  var problem: Text? = none

  fn record() {
    at = tallinn.parse(@time.trim()) catch e {
      @problem = "“{@time}” {e.explanation}."
      return
    }

    desk.check_clock()
    now = desk.now
    chosen = move
    desk.change(it => match chosen {
      :start => it.start(at, now)
      :widen => it.widen(at, now)
      :retreat => it.retreat(at, now)
    }) catch e {
      @problem = words.refusal(e)
      return
    }

    on.close()
  }

  <dialog.Dialog aria-label="Record a step" on.close={on.close()}>
    <form on.submit={record()}>
      <h2>{label(move, desk.rollout)}</h2>
      <p>
        if may_make(move) {
          "Make the change in your own deployment tool, and record it here. "
        } else {
          <strong>"Don't make this change now, since the board is against it. "</strong>
        }
        "A stage only counts the periods that begin at or after its step."
      </p>
      <label>"When, in Tallinn time" <input value={edit @time}/></label>
      if @problem is some(problem) { <p class="alert danger" role="alert">{problem}</p> }
      <footer>
        <button type="button" on.click={on.close()}>"Cancel"</button>
        <button class="primary">"Record the step"</button>
      </footer>
    </form>
  </dialog.Dialog>
}
