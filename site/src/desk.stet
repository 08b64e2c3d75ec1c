// The page's state: the rollout that's open, and what time it is.
import storage
import extra/undo
import ./rules/forecast
import ./rules/hindsight
import ./rules/practice { Practice }
import ./rules/rollout { Rollout, unnamed }
import ./rules/status

// Undo is forgotten when another tab saves, since it would otherwise erase that tab's work.
live saved = storage.slot("rollout", Rollout(unnamed), on.outside_change: @history.clear())

// This is kept apart from the rollout, so that it's neither undone nor handed over.
live saved_leaves_out_zeros = storage.slot("leaves_out_zeros", false)

var history = undo.History<Rollout>.new(max_steps: 50)
var real_time = Clock.now()

// The practice rollout is never saved, so nothing done to it can touch the real one.
pub var example = Practice()
var example_leaves_out_zeros = false
pub var is_practicing = @saved.found is none and not @saved.is_unreadable

pub live rollout = if @is_practicing { @example.rollout } else { @saved.value }
pub live now = if @is_practicing { @example.now } else { @real_time }
pub live periods = @rollout.periods()
pub live stage = status.of(@rollout, @now)
pub live late_harm = hindsight.warning(@rollout)

pub live leaves_out_zeros = if @is_practicing {
  @example_leaves_out_zeros
} else {
  @saved_leaves_out_zeros.value
}

pub live without_outages = if @stage is some(it) {
  status.sterner_without_outages(@rollout, it.advice, @now)
} else {
  none
}

pub live opening = match @rollout.audience() {
  :nobody => forecast.opening(@rollout.calendar, @now)
  else => @stage?.opening
}

pub live can_undo = @history.can_undo()
pub live is_unreadable = @saved.is_unreadable and not @is_practicing

// After a failed save, the page shows changes that a reload would lose.
pub live has_save_failed = @saved.has_failed and not @is_practicing

task keep_time {
  loop {
    await sleep(20s)
    check_clock()
  }
}

// A sleeping laptop stops the task above, so whatever judges a time calls this first.
pub fn check_clock() { @real_time = Clock.now() }

pub fn change<E>(make_change: pure fn(edit Rollout) fails E) fails E {
  before = apply(make_change)
  if @rollout != before { @history.record(before) }
}

pub fn undo_change() {
  shown = copy @rollout
  var earlier = copy shown
  if not @history.undo(edit earlier) { return }
  _ = apply(it => if it == shown { it = copy earlier })
}

// Gives the rollout that the change was made to, which is newer than the one shown if another tab
// has only just saved. The slot's `set` mustn't be used: a tab with unsaved changes doesn't hear of
// other tabs' saves, and only `change` refuses to write over them.
fn apply<E>(make_change: pure fn(edit Rollout) fails E) -> Rollout fails E {
  if @is_practicing {
    before = copy @example.rollout
    make_change(edit @example.rollout)
    return before
  }

  @saved.change(it => {
    before = copy it
    make_change(edit it)
    before
  })
}

pub fn set_practicing(is_wanted: Bool) {
  if is_wanted != @is_practicing { @history.clear() }
  @is_practicing = is_wanted
}

pub fn set_leaves_out_zeros(is_ticked: Bool) {
  if @is_practicing {
    @example_leaves_out_zeros = is_ticked
  } else {
    @saved_leaves_out_zeros.set(is_ticked)
  }
}

pub fn skip_ahead(hours: Int) {
  @example.skip(hours)
  @history.clear()
}

pub fn break_phones(is_broken: Bool) { @example.breaks_phones = is_broken }

pub fn take_cards_down(is_down: Bool) { @example.are_cards_down = is_down }

pub fn restart_practice() {
  @example = Practice()
  @example_leaves_out_zeros = false
  @history.clear()
}
