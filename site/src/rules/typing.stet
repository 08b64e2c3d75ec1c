// All that has been typed for one rollout, and not yet saved.
import time { Date }
import ./draft { Draft }

// `base` is the saved plan that the form began from.
pub data PlanEntry { base: Draft, form: Draft }

pub fn PlanEntry.new(saved: Draft) -> PlanEntry { PlanEntry { base: saved, form: saved } }

pub fn PlanEntry.is_changed(self) -> Bool { @form != @base }

// Keeps up with the saved plan, unless that would lose a change.
pub fn PlanEntry.follow(edit self, saved: Draft) {
  if not @is_changed() or @form == saved { self = PlanEntry(saved) }
}

pub data BlackoutEntry { reason: Text = "", first: Date? = none, last: Date? = none }

pub data Typing { plan: PlanEntry, blackout: BlackoutEntry = BlackoutEntry {}, report: Text = "" }

pub fn Typing.is_empty(self) -> Bool {
  not @plan.is_changed() and @blackout == BlackoutEntry {} and @report.is_blank()
}
