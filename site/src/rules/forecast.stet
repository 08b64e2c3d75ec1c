// When the evidence should arrive, and the first day after that on which a step may be taken.
// A forecast is only advice. It never decides whether a stage has passed.
import time { Date }
import ./calendar { Calendar, Closure }
import ./evidence { Sample }
import ./intervals
import ./period { Method, Period }
import ./plan { Share, Standard }
import ./rollout { Running }
import ./tallinn
import ./traffic { Pattern }
import ./verdict { Finding, fewest_failures_to_retreat }

pub const horizon_days = 90

// How many sign-ins on the update will settle a method, if its failure rates stay as they are.
pub type Goal = reached | pass(Int) | retreat(Int) | too_close

pub data Point { at: Moment, sign_ins: F64 }

// `path` has the sign-ins that are expected, hour by hour, up to the goal or the horizon.
pub data Outlook {
  key method: Method,
  goal: Goal,
  path: List<Point> = [],
  arrival: Moment? = none,
  is_rough: Bool = false,
}

pub fn goal(finding: Finding, standard: Standard) -> Goal {
  if finding.passes() { return :reached }

  // A few failures say little about where the rate will settle.
  is_early = finding.shortfall() > 0 and finding.sample.update.failures < fewest_failures_to_retreat
  comparison = finding.comparison
    else return if finding.shortfall() > 0 { :pass(finding.minimum) } else { :too_close }
  looks_harmful = comparison.rise.estimate > standard.limit()
  if is_early and looks_harmful { return :pass(finding.minimum) }

  settled = sign_ins_to_settle(finding.sample, standard) else return :too_close
  if looks_harmful { :retreat(settled) } else { :pass(max(settled, finding.minimum)) }
}

// The fewest sign-ins with which the interval would lie on one side of the tolerance.
fn sign_ins_to_settle(sample: Sample, standard: Standard) -> Int? {
  var low = sample.update.sign_ins(), high = low + 1_000_000_000
  if not settles(sample, standard, high) { return none }
  while low < high {
    middle = low + (high - low) / 2
    if settles(sample, standard, middle) { high = middle } else { low = middle + 1 }
  }

  high
}

fn settles(sample: Sample, standard: Standard, sign_ins: Int) -> Bool {
  scale = F64(sign_ins) / F64(sample.update.sign_ins())
  rise = intervals.compare(sample, standard.confidence, scale: scale)?.rise else return false
  has_enough_failures = F64(sample.update.failures) * scale >= F64(fewest_failures_to_retreat)
  rise.high <= standard.limit() or (rise.low > standard.limit() and has_enough_failures)
}

pub fn outlook(
  periods: [Period],
  running: Running,
  finding: Finding,
  standard: Standard,
) -> Outlook {
  method = finding.method
  aim = goal(finding, standard)
  target = match aim {
    :pass(sign_ins) | :retreat(sign_ins) => F64(sign_ins)
    :reached | :too_close => return Outlook { method, goal: aim }
  }

  pattern = traffic.learn(periods, method)
  start = Point {
    at: reported_until(periods, running.since),
    sign_ins: F64(finding.sample.update.sign_ins()),
  }

  path = project(pattern, real_share(finding.sample, running.stage.share), start, target)
  arrival = path.first_where(it => it.sign_ins >= target)?.at
  Outlook { method, goal: aim, path, arrival, is_rough: not pattern.has_seen_every_hour() }
}

// The forecast takes over where the reports end, which may be well before now.
pub fn reported_until(periods: [Period], since: Moment) -> Moment {
  max(periods.last()?.span.to else since, since)
}

// A share of the users needn't make the same share of the sign-ins, so the real share is used as
// soon as there have been enough sign-ins to expect 50 on the update.
fn real_share(sample: Sample, planned: Share) -> F64 {
  total = F64(sample.stable.sign_ins() + sample.update.sign_ins())
  share = F64(planned) / 100.0
  if total * share >= 50.0 { F64(sample.update.sign_ins()) / total } else { share }
}

fn project(pattern: Pattern, share: F64, start: Point, target: F64) -> List<Point> {
  var point = start
  var path: List<Point> = [start]
  while point.sign_ins < target and path.size <= horizon_days * 24 {
    point = Point { at: point.at + 1h, sign_ins: point.sign_ins + pattern.rate(point.at) * share }
    path.push(point)
  }

  path
}

// When the slowest method should pass, or `now` if that's later. It's none if any method isn't on
// course to pass.
pub fn ready_at(outlooks: [Outlook], now: Moment) -> Moment? {
  claim if result is some(ready) {
    ready >= now and every it in outlooks {
      it.goal == :reached or (it.arrival is some(arrival) and arrival <= ready)
    }
  }

  var latest = now
  for it in outlooks {
    match it.goal {
      :reached => {}
      :pass(_) => latest = max(latest, try it.arrival)
      :retreat(_) | :too_close => return none
    }
  }

  latest
}

// `detour` is what closes the day on which the evidence is ready, if anything does.
pub data Opening { ready: Moment, day: Date, detour: Closure? }

pub fn opening(calendar: Calendar, ready: Moment) -> Opening? {
  claim if result is some(found) { not calendar.is_blacked_out(found.day) }

  today = tallinn.date(ready)
  Opening { ready, day: try calendar.first_open_day(today), detour: calendar.closure(today) }
}
