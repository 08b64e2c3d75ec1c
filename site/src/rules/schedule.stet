// The periods that are still to come. Evidence only arrives at the end of one.
import ./outage { Outage }
import ./period { Method, Period, Span }

// They run one after another, from `start`. The `idle` ones will be set aside, and so add nothing.
pub data Schedule { start: Moment, length: Duration, idle: List<Span> = [] }

pub fn Schedule.new(
  periods: [Period],
  since: Moment,
  method: Method,
  outages: [Outage],
) -> Schedule {
  coming = going_on_from(periods, since)
  idle = outages.filter(it => it.methods.has(method)).filter_map(it => coming.set_aside_by(it))
  Schedule { ..coming, idle }
}

// The forecast takes over where the reports end, which may be well before now.
pub fn reported_until(periods: [Period], since: Moment) -> Moment {
  max(periods.last()?.span.to else since, since)
}

// Periods go on from the latest one, each as long as the latest complete one. Those that begin
// before the stage will add nothing, so the schedule starts after them.
fn going_on_from(periods: [Period], since: Moment) -> Schedule {
  span = periods.last_where(it => it.is_complete())?.span
    else return Schedule { start: reported_until(periods, since), length: 1h }
  coming = Schedule { start: periods[periods.size - 1].span.to, length: span.to - span.from }
  Schedule { ..coming, start: coming.boundary_from(since) }
}

// The first start or end of a period that isn't before `at`.
pub fn Schedule.boundary_from(self, at: Moment) -> Moment {
  if at <= @start { return @start }
  @start + @length * (at - @start).ms().ceil_div(max(@length.ms(), 1))
}

// The coming periods that an outage overlaps, if it has ended.
fn Schedule.set_aside_by(self, outage: Outage) -> Span? {
  end = try outage.to
  if end <= @start { return none }
  first_end = @boundary_from(max(outage.from, @start) + 1ms)
  Span { from: first_end - @length, to: @boundary_from(end) }
}
