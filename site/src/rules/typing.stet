// All that has been typed for one rollout, and not yet saved.
import time { Date }
import ./draft { Draft }
import ./outage { Outage }
import ./period { Method }
import ./spotting { Sighting }
import ./tallinn

// `base` is the saved plan that the form began from.
pub data PlanEntry { base: Draft, form: Draft }

pub fn PlanEntry.new(saved: Draft) -> PlanEntry { PlanEntry { base: saved, form: saved } }

pub fn PlanEntry.is_changed(self) -> Bool { @form != @base }

// Keeps up with the saved plan, unless that would lose a change.
pub fn PlanEntry.follow(edit self, saved: Draft) {
  if not @is_changed() or @form == saved { self = PlanEntry(saved) }
}

pub data BlackoutEntry { reason: Text = "", first: Date? = none, last: Date? = none }

pub data OutageEntry {
  methods: List<Method> = [],
  reason: Text = "",
  from: Text = "",
  to: Text = "",
}

pub data BadEntry { explanation: Text }

pub fn OutageEntry.choose(edit self, method: Method, is_chosen: Bool) {
  @methods = Method.all.filter(it => if it == method { is_chosen } else { @methods.has(it) })
}

pub fn OutageEntry.fill_in(edit self, sighting: Sighting) {
  @methods = [sighting.method]
  @from = tallinn.write_exactly(sighting.span.from)
  @to = tallinn.write_exactly(sighting.span.to)
}

pub fn OutageEntry.finish(self, now: Moment) -> Outage {
  from = parse_time("start", @from)
  to = if @to.is_blank() { none } else { some(parse_time("end", @to)) }
  Outage(@methods, @reason.trim(), from, to, now)
}

fn parse_time(name: Str, text: Str) -> Moment {
  tallinn.parse(text.trim()) catch e {
    fail BadEntry { explanation: "Its {name} {e.explanation}." }
  }
}

pub data Typing {
  plan: PlanEntry,
  blackout: BlackoutEntry = BlackoutEntry {},
  outage: OutageEntry = OutageEntry {},
  report: Text = "",
}

pub fn Typing.is_empty(self) -> Bool {
  not @plan.is_changed()
    and @blackout == BlackoutEntry {}
    and @outage == OutageEntry {}
    and @report.is_blank()
}
