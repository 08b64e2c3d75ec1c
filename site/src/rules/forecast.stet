// When the evidence should arrive, and the first day after that on which a step may be taken.
// A forecast is only advice. It never decides whether a stage has passed.
import time { Date }
import ./calendar { Calendar, Closure }
import ./evidence { Sample }
import ./goal { Goal }
import ./outage { Outage }
import ./period { Method }
import ./plan { Share }
import ./schedule { Schedule, reported_until }
import ./state { State }
import ./tallinn
import ./traffic { Pattern, success_rate }
import ./trial { Trial }
import ./verdict { Finding }

pub const horizon_days = 90

pub data Point { at: Moment, sign_ins: F64 }

// `path` has the successes that are expected, hour by hour, up to the arrival or the horizon.
pub data Outlook {
  key method: Method,
  goal: Goal,
  path: List<Point> = [],
  arrival: Moment? = none,
  is_rough: Bool = false,
}

// What has still to come on the update.
data Need { attempts: Int, successes: Int }

// The share of all attempts that are on the update, and the share of those that succeed.
data Pace { share: F64, success_rate: F64 }

pub fn outlook(trial: Trial, finding: Finding, state: State, outages: [Outage]) -> Outlook {
  Trial { periods, since, .. } = trial
  method = finding.method
  pattern = traffic.learn(periods, method)
  aim = Goal(finding, state, trial, pattern.stable)

  // A worsening method is forecast from its sign-ins since the fault.
  awaited = if state is :worsening(recount) { recount } else { finding }
  need = need_for(aim, awaited) else return Outlook { method, goal: aim }
  pace = pace_of(awaited, finding, pattern, trial.stage.share)
  start = Point {
    at: reported_until(periods, since),
    sign_ins: F64(finding.sample.update.successes),
  }

  (path, arrival) = project(pattern, pace, Schedule(periods, since, method, outages), start, need)
  Outlook { method, goal: aim, path, arrival, is_rough: not pattern.has_seen_every_hour() }
}

// It's none if there's nothing to wait for.
fn need_for(aim: Goal, awaited: Finding) -> Need? {
  so_far = awaited.sample.update.sign_ins()
  match aim {
    :minimum(attempts) | :interval(attempts) => Need {
      attempts: attempts - so_far,
      successes: awaited.shortfall(),
    }
    :refresh => Need { attempts: 0, successes: 1 }
    :retreat(attempts) => Need { attempts: attempts - so_far, successes: 0 }
    :reached | :blocked(_) => none
  }
}

// Each figure comes from the sign-ins that are awaited, or from wider ones while those are too few.
fn pace_of(awaited: Finding, whole_stage: Finding, pattern: Pattern, share: Share) -> Pace {
  planned = F64(share) / 100.0
  Pace {
    share: real_share(awaited.sample, planned)
      else real_share(whole_stage.sample, planned)
      else planned,
    success_rate: success_rate(awaited.sample.update) else success_rate(pattern.total) else 1.0,
  }
}

// A share of the users needn't make the same share of the sign-ins, so the real share is used as
// soon as there have been enough sign-ins to expect 50 on the update.
fn real_share(sample: Sample, planned: F64) -> F64? {
  total = F64(sample.stable.sign_ins() + sample.update.sign_ins())
  if total * planned >= 50.0 { F64(sample.update.sign_ins()) / total } else { none }
}

// The successes that are expected, and the end of the period in which the need is met, if that
// happens within the horizon.
fn project(
  pattern: Pattern,
  pace: Pace,
  coming: Schedule,
  start: Point,
  need: Need,
) -> (List<Point>, Moment?) {
  var path: List<Point> = [start]
  var missing = attempts_for(need, pace)
  if missing <= 0.0 { return (path, start.at) }

  var point = Point { ..start, at: coming.start }
  if point.at > start.at { path.push(point) }
  var arrival: Moment? = none
  while point.at < (arrival else start.at + 24h * horizon_days) {
    if coming.idle.first_where(it => it.from <= point.at < it.to) is some(skipped) {
      point.at = skipped.to
      path.push(point)
      continue
    }

    hourly = pattern.rate(point.at) * pace.share
    hour_end = traffic.start_of_hour(point.at) + 1h
    step_end =
      coming.idle.map(it => it.from).filter(it => point.at < it < hour_end).min() else hour_end
    if arrival is none and hourly * traffic.in_hours(step_end - point.at) >= missing {
      wait_ms = (missing / hourly * F64(1h.ms())).to_int_clamped(1, 1h.ms())
      arrival = coming.boundary_from(point.at + Duration.from_ms(wait_ms))
    }

    to = min(step_end, arrival else step_end)
    attempts = hourly * traffic.in_hours(to - point.at)
    missing -= attempts
    point = Point { at: to, sign_ins: point.sign_ins + attempts * pace.success_rate }
    path.push(point)
  }

  (path, arrival)
}

// It's a hair short, so that rounding can't put off by a whole period a need that's met exactly.
fn attempts_for(need: Need, pace: Pace) -> F64 {
  for_successes = if need.successes > 0 { F64(need.successes) / pace.success_rate } else { 0.0 }
  max(F64(need.attempts), for_successes) * (1.0 - 1e-9)
}

// When the slowest method should pass, or `now` if that's later. It's none if any method isn't on
// course to pass.
pub fn ready_at(outlooks: [Outlook], now: Moment) -> Moment? {
  claim if result is some(ready) {
    ready >= now and every it in outlooks {
      it.goal == :reached or (it.arrival is some(arrival) and arrival <= ready)
    }
  }

  var latest = now
  for it in outlooks {
    match it.goal {
      :reached => {}
      :refresh | :minimum(_) | :interval(_) => latest = max(latest, try it.arrival)
      :retreat(_) | :blocked(_) => return none
    }
  }

  latest
}

// `detour` is what closes the day on which the evidence is ready, if anything does.
pub data Opening { ready: Moment, day: Date, detour: Closure? }

pub fn opening(calendar: Calendar, ready: Moment) -> Opening? {
  // The day is the first open one once the evidence is ready, and there's one if any day is open.
  spec earliest = tallinn.date(ready).day_number()
  claim if result is some(found) {
    found.ready == ready
      and found.day.day_number() >= earliest
      and not calendar.is_closed(found.day)
  }

  claim every day: Date {
    if day.day_number() >= earliest and not calendar.is_closed(day) {
      result is some(found) and found.day.day_number() <= day.day_number()
    }
  }

  today = tallinn.date(ready)
  Opening { ready, day: try calendar.first_open_day(today), detour: calendar.closure(today) }
}
