// A time when a provider was down, as the operator marked it.
import json { Json }
import ./period { Method, Period, Span }

// An outage includes its start and not its end. It has no end while it's still going on.
pub data Outage is Json { methods: List<Method>, reason: Text, from: Moment, to: Moment? = none }
  where not methods.is_empty() and not reason.is_blank() and ends_after(to, from)

fn ends_after(end: Moment?, at: Moment) -> Bool {
  if end is some(it) { it > at } else { true }
}

pub table Flaw  | explanation: Str {
  no_method     | "Choose at least one method."
  no_reason     | "Give a reason."
  in_the_future | "That time hasn't come yet."
  ends_too_soon | "Its end has to be after its start."
  has_changed   | "That outage has been ended or removed since you began."
}

pub fn Outage.new(
  methods: [Method],
  reason: Str,
  from: Moment,
  to: Moment?,
  now: Moment,
) -> Outage {
  claim succeeds
    == (methods.size > 0
      and not reason.is_blank()
      and from <= now
      and if to is some(end) { from < end <= now })

  if methods.is_empty() { fail Flaw.no_method }
  if reason.is_blank() { fail Flaw.no_reason }
  if not ends_after(to, from) { fail Flaw.ends_too_soon }
  outage = Outage { methods, reason, from, to }
  if outage.runs_past(now) { fail Flaw.in_the_future }
  outage
}

pub fn Outage.runs_past(self, now: Moment) -> Bool { (@to else @from) > now }

pub fn Outage.covers(self, at: Moment) -> Bool { @from <= at and ends_after(@to, at) }

// One with no end is going on even if this clock is behind the one that it was marked by.
pub fn Outage.is_going_on(self, now: Moment) -> Bool { @to is none or @covers(now) }

// Merely touching isn't overlapping.
pub fn Outage.overlaps(self, from: Moment, to: Moment) -> Bool {
  @from < to and ends_after(@to, from)
}

// Whether some moment of a span is inside an outage of this method.
pub spec fn is_down(span: Span, outages: [Outage], method: Method) -> Bool {
  any it in outages {
    it.methods.has(method) and max(it.from, span.from) < min(it.to else span.to, span.to)
  }
}

// The periods, each with the methods that these outages set it aside for.
pub fn set_aside(periods: [Period], outages: [Outage]) -> List<Period> {
  claim result.size == periods.size
  claim every i, it in result {
    it.span == periods[i].span and identical(it.cells, periods[i].cells) and every method: Method {
      it.set_aside.has(method) == is_down(it.span, outages, method)
    }
  }

  periods.map(period => Period { ..period, set_aside: methods_down(period.span, outages) })
}

fn methods_down(span: Span, outages: [Outage]) -> List<Method> {
  claim every method: Method { result.has(method) == is_down(span, outages, method) }

  Method.all.filter(method => {
    outages.any(it => it.overlaps(span.from, span.to) and it.methods.has(method))
  })
}
