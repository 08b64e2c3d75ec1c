// Records a step. The page moves no users itself, so it asks when the operator did.
import ../desk
import ../rules/rollout { Rollout }
import ../rules/tallinn
import ../words
import ./time_dialog { TimeDialog }

pub type Move = start | widen | retreat

pub fn label(move: Move, rollout: Rollout) -> Text {
  match move {
    :start => "Start at {words.audience(rollout.next_audience())}"
    :widen => "Widen to {words.audience(rollout.next_audience())}"
    :retreat => "Withdraw the update"
  }
}

// Whether a move that was made now would be recorded.
pub fn may_make(move: Move) -> Bool {
  match move {
    :start =>
      desk.rollout.audience() == :nobody and desk.rollout.calendar.is_open(tallinn.date(desk.now))
    :widen => desk.stage?.advice == :widen
    :retreat => desk.rollout.audience() != :nobody
  }
}

pub view StepDialog(move: Move, on.close) {
  var problem: Text? = none

  fn record(at: Moment) {
    now = desk.now
    chosen = move
    desk.change(it => match chosen {
      :start => it.start(at, now)
      :widen => it.widen(at, now)
      :retreat => it.retreat(at, now)
    }) catch e {
      @problem = words.refusal(e)
      return
    }

    on.close()
  }

  <TimeDialog
    name="Record a step"
    question="When"
    accept="Record the step"
    problem={edit @problem}
    on.time={record(value)}
    on.close={on.close()}
  >
    <h2>{label(move, desk.rollout)}</h2>
    <p>
      if may_make(move) {
        "Make the change in your own deployment tool, and record it here. "
      } else {
        <strong>"Don't make this change now, since the board is against it. "</strong>
      }
      "A stage only counts the periods that begin at or after its step."
    </p>
  </TimeDialog>
}
