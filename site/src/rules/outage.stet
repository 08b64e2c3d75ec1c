// A time when a provider was down, as the operator marked it.
import json { Json }
import ./period { Method, Period, Span }

// An outage includes its start and not its end. It has no end while it's still going on.
pub data Outage is Json { methods: List<Method>, reason: Text, from: Moment, to: Moment? = none }
  where not methods.is_empty() and not reason.is_blank() and ends_after(to, from)

fn ends_after(end: Moment?, at: Moment) -> Bool {
  if end is some(it) { it > at } else { true }
}

pub table Flaw  | explanation: Str {
  no_method     | "Choose at least one method."
  no_reason     | "Give a reason."
  in_the_future | "That time hasn't come yet."
  ends_too_soon | "Its end has to be after its start."
  has_changed   | "That outage has been ended or removed since you began."
}

pub fn Outage.new(
  methods: [Method],
  reason: Str,
  from: Moment,
  to: Moment?,
  now: Moment,
) -> Outage {
  if methods.is_empty() { fail Flaw.no_method }
  if reason.is_blank() { fail Flaw.no_reason }
  if not ends_after(to, from) { fail Flaw.ends_too_soon }
  outage = Outage { methods, reason, from, to }
  if outage.runs_past(now) { fail Flaw.in_the_future }
  outage
}

pub fn Outage.runs_past(self, now: Moment) -> Bool { (@to else @from) > now }

pub fn Outage.covers(self, at: Moment) -> Bool { @from <= at and ends_after(@to, at) }

// One with no end is going on even if this clock is behind the one that it was marked by.
pub fn Outage.is_going_on(self, now: Moment) -> Bool { @to is none or @covers(now) }

// Merely touching isn't overlapping.
pub fn Outage.overlaps(self, from: Moment, to: Moment) -> Bool {
  @from < to and ends_after(@to, from)
}

// The periods, each with the methods that these outages set it aside for.
pub fn set_aside(periods: [Period], outages: [Outage]) -> List<Period> {
  periods.map(period => Period { ..period, set_aside: methods_down(period.span, outages) })
}

fn methods_down(span: Span, outages: [Outage]) -> List<Method> {
  Method.all.filter(method => {
    outages.any(it => it.overlaps(span.from, span.to) and it.methods.has(method))
  })
}
