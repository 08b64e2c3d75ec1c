// How a stage's evidence has built up over time.
import ./evidence { counts_toward, reported }
import ./forecast { Point }
import ./period { Method, Period, Span }
import ./schedule
import ./status { Status }
import ./tallinn
import ./traffic

// From the start of the stage to just after its evidence is expected, or two weeks from now.
pub fn window(status: Status, now: Moment) -> Span {
  from = status.running.since
  expected = status.outlooks.filter_map(it => it.arrival).max() else now
  Span { from, to: max(max(from + 6h, now), min(expected, now + 336h)) + 1h }
}

// The running total of a method's successes on the update. It stays level between counted periods.
pub fn progress(periods: [Period], since: Moment, method: Method) -> List<Point> {
  var point = Point { at: since, sign_ins: 0.0 }
  var points: List<Point> = [point]
  for period in periods {
    if not counts_toward(period, since, method) { continue }
    if period.span.from > point.at { points.push(Point { ..point, at: period.span.from }) }
    gained = F64(reported(period, (method, :update)).successes)
    point = Point { at: period.span.to, sign_ins: point.sign_ins + gained }
    points.push(point)
  }

  end = schedule.reported_until(periods, since)
  if end > point.at { points.push(Point { ..point, at: end }) }
  points
}

// The time that added nothing for any method, up to the last report: periods that were left out or
// never pasted.
pub fn gaps(periods: [Period], since: Moment) -> List<Span> {
  var found = List<Span>(), from = since
  for period in periods {
    if not Method.all.any(it => counts_toward(period, since, it)) { continue }
    if from < period.span.from { found.push(Span { from, to: period.span.from }) }
    from = period.span.to
  }

  end = schedule.reported_until(periods, since)
  if from < end { found.push(Span { from, to: end }) }
  found
}

// The nights that touch a window, from 23:00 to 07:00. Over a month, they'd be too thin to draw.
pub fn nights(shown: Span) -> List<Span> {
  days = tallinn.date(shown.from).through(tallinn.date(shown.to + 1h))
  if days.size > 31 { return [] }
  days
    .map(day => Span { from: tallinn.midnight(day) - 1h, to: tallinn.midnight(day) + 7h })
    .filter(it => it.overlaps(shown))
}

// A few round times to label a window with.
pub fn ticks(shown: Span) -> List<Moment> {
  hours = (shown.to - shown.from).ms() / 1h.ms()
  round_times = if [3, 6, 12].first_where(it => hours <= it * 5) is some(step) {
    List
      .filled_by(hours + 2, i => traffic.start_of_hour(shown.from) + 1h * i)
      .filter(it => Int(tallinn.local(it).time.hour) % step == 0)
  } else {
    tallinn.date(shown.from)
      .through(tallinn.date(shown.to))
      .filter(day => day.day_number() % hours.ceil_div(24 * 5) == 0)
      .map(tallinn.midnight)
  }

  round_times.filter(it => shown.from < it < shown.to)
}
