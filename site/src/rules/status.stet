// All that the page has to say about the stage that's running, at one moment.
import ./evidence { waited }
import ./faults
import ./forecast { Opening, Outlook }
import ./freshness
import ./period { Method }
import ./rollout { Rollout, Running }
import ./schedule
import ./state { State }
import ./tallinn
import ./verdict { Assessment, Finding, Verdict }

// `advice` is the assessment's verdict, except that a stage that has passed holds on a closed day,
// during an outage, and while a method is worsening or stale. `states` and `outlooks` are in the
// order of the assessment's findings.
pub data Status {
  running: Running,
  reported_until: Moment,
  assessment: Assessment,
  advice: Verdict,
  states: List<State>,
  outlooks: List<Outlook>,
  opening: Opening?,
  with_uncounted_fault: List<Method>,
  worsening: List<Finding>,
  stale: List<Method>,
  is_in_outage: Bool,
}

pub fn of(rollout: Rollout, now: Moment) -> Status? {
  claim result?.running == rollout.running()
  claim if result is some(status) and status.advice == :widen {
    every method: Method {
      waited(rollout.periods(), status.running.since, method)
        >= status.running.stage.minimum(method)
    }
  }

  claim if result?.advice == :widen and rollout.trial(rollout.periods()) is some(it) {
    faults.has_minimum_since_faults(it)
  }

  // It says Widen whenever it should, and never while a method is unclear, worsening or stale.
  claim (result?.advice == :widen) == rollout.may_widen(rollout.periods(), now)

  claim if result is some(status) {
    (status.advice == :retreat) == any method: Method {
      sample = evidence.sample(rollout.periods(), status.running.since, method)
      verdict.risk(sample, rollout.plan.standard) == :beyond
    }
  }

  claim if result?.opening is some(found) {
    not rollout.calendar.is_closed(found.day) and found.ready >= now
  }

  // During an outage, it never says Widen and gives no dates.
  claim if result is some(status) and not rollout.is_clear_of_outages(now) {
    status.advice != :widen
      and status.opening is none
      and every it in status.outlooks { it.arrival is none }
  }

  // The reasons that it gives are the ones that it went by.
  claim if result is some(status) and rollout.trial(rollout.periods()) is some(it) {
    identical(status.assessment, verdict.assess(it))
      and identical(status.worsening, faults.worsening(it))
      and identical(status.stale, freshness.stale(it, rollout.plan.age_limit, now))
  }

  running = try rollout.running()
  periods = rollout.periods()
  trial = try rollout.trial(periods)
  assessment = verdict.assess(trial)
  worsening = faults.worsening(trial)

  // The claims make a trial of their own, and take a long search without these.
  prove identical(rollout.trial(rollout.periods()), trial)
  prove if rollout.trial(rollout.periods()) is some(it) and worsening.is_empty() {
    faults.worsening(it).is_empty() and faults.has_minimum_since_faults(it)
  }

  stale = freshness.stale(trial, rollout.plan.age_limit, now)
  is_in_outage = rollout.outages.any(it => it.is_going_on(now))
  may_step = not is_in_outage
    and worsening.is_empty()
    and stale.is_empty()
    and rollout.calendar.is_open(tallinn.date(now))
  states = assessment.findings.map(it => State(it, worsening, stale))
  outlooks = List.filled_by(states.size, i => {
    found = forecast.outlook(trial, assessment.findings[i], states[i], rollout.outages)

    // There's no telling when an outage will end.
    if is_in_outage { Outlook { method: found.method, goal: found.goal } } else { found }
  })

  ready = if is_in_outage { none } else { forecast.ready_at(outlooks, now) }
  Status {
    running,
    reported_until: schedule.reported_until(periods, running.since),
    assessment,
    advice: if assessment.verdict == :widen and not may_step { :hold } else { assessment.verdict },
    states,
    outlooks,
    opening: if ready is some(moment) { forecast.opening(rollout.calendar, moment) } else { none },
    with_uncounted_fault: if worsening.is_empty() {
      []
    } else {
      faults.with_uncounted_fault(trial)
    },
    worsening,
    stale,
    is_in_outage,
  }
}

// What the advice would be with no outage marked, if they have made it milder.
pub fn sterner_without_outages(rollout: Rollout, advice: Verdict, now: Moment) -> Verdict? {
  spec plain = of(rollout.without_outages(), now)?.advice
  claim if rollout.outages.is_empty() {
    result is none
  } else {
    result == match (plain, advice) {
      (some(:retreat), :hold | :widen) | (some(:hold), :widen) => plain
      else => none
    }
  }

  if rollout.outages.is_empty() or advice == :retreat { return none }

  unmarked = try of(rollout.without_outages(), now)?.advice
  if unmarked == advice or unmarked == :widen { none } else { unmarked }
}
