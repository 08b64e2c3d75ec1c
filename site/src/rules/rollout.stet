// One update's way from a few users to all of them, and the steps that may be recorded on it.
import json { Json }
import ./calendar { Calendar, Closure }
import ./evidence { waited }
import ./faults
import ./freshness
import ./ledger { Ledger }
import ./outage { Flaw, Outage }
import ./period { Method, Period, ended_by }
import ./plan { Plan, Share, Stage, usual_plan }
import ./tallinn
import ./trial { Trial }
import ./verdict

// Who has the update.
pub type Audience = nobody | share(Share) | everyone
pub Audience is Json

pub fn Audience.percent(self) -> Int {
  match self {
    :nobody => 0
    :share(share) => share
    :everyone => 100
  }
}

pub data Step is Json { at: Moment, to: Audience }

pub type Rollout {
  pub name: Text,
  pub calendar: Calendar = Calendar {},
  pub ledger: Ledger = Ledger(),
  pub outages: List<Outage> = [],
  pub readonly plan: Plan,
  pub readonly steps: List<Step> = [],
}
  claim every i in 1..@steps.size { @steps[i - 1].at <= @steps[i].at }

  // While only some users have the update, there's a stage to judge it by.
  claim if @steps.last() is some(step) and step.to is :share(share) { @plan.has_stage(share) }

pub Rollout is Json

pub type Refusal =
  | in_the_future
  | before_last_step
  | closed(Closure)
  | closed_today(Closure)
  | outage_going_on(Outage)
  | inside_outage(Outage)
  | not_passed
  | worsening(List<Method>)
  | was_worsening(List<Method>)
  | stale(List<Method>)
  | was_stale(List<Method>)
  | already_started
  | nothing_to_withdraw
  | drops_running_stage(Share)
  | stage_is_gone(Share)

pub data Running { stage: Stage, since: Moment }

pub const unnamed = "Our next update"

pub fn Rollout.new(name: Str) -> Rollout { Rollout { name, plan: usual_plan } }

// Readies the same plan and calendar for another update, with the outages that haven't ended.
pub fn Rollout.start_afresh(edit self) {
  claim @steps.is_empty() and @ledger.periods.is_empty()
  claim @plan == old @plan and @calendar == old @calendar
  claim @outages == (old @outages).filter(it => it.to is none)

  outages = @outages.filter(it => it.to is none)
  self = Rollout { name: unnamed, calendar: @calendar, outages, plan: @plan }
}

pub fn Rollout.runs_past(self, now: Moment) -> Bool {
  @steps.any(it => it.at > now)
    or @ledger.periods.any(it => it.span.to > now)
    or @outages.any(it => it.runs_past(now))
}

pub fn Rollout.mark_outage(edit self, marked: Outage) {
  if not @outages.has(marked) { @outages.push(marked) }
  @outages.sort_by(it => it.from)
}

pub fn Rollout.end_outage(edit self, marked: Outage, at: Moment, now: Moment) {
  if not @outages.has(marked) { fail Flaw.has_changed }
  ended = Outage(marked.methods, marked.reason, marked.from, at, now)
  @outages.retain(it => it != marked)
  @mark_outage(ended)
}

// The periods as they're judged, with the outages' marks on them.
pub fn Rollout.periods(self) -> List<Period> {
  claim identical(result, outage.set_aside(@ledger.periods, @outages))

  outage.set_aside(@ledger.periods, @outages)
}

pub fn Rollout.without_outages(self) -> Rollout {
  claim result.outages.is_empty() and identical(Rollout { ..result, outages: @outages }, self)

  Rollout { ..self, outages: [] }
}

pub fn Rollout.outages_going_on(self, now: Moment) -> List<Outage> {
  @outages.filter(it => it.is_going_on(now))
}

pub fn Rollout.audience(self) -> Audience { @steps.last()?.to else :nobody }

pub fn Rollout.running(self) -> Running? {
  claim (result is not none) == (@audience() is :share(_))

  // The stage is the planned one that the last step began, and its wait runs from that step.
  claim if result is some(it) {
    @plan.stages.has(it.stage)
      and @steps.last() == Step { at: it.since, to: :share(it.stage.share) }
  }

  step = try @steps.last()
  stage = try @plan.stages.first_where(it => step.to == :share(it.share))
  Running { stage, since: step.at }
}

// The running stage, to be judged on these periods.
pub fn Rollout.trial(self, periods: [Period]) -> Trial? {
  claim if @running() is some(it) {
    identical(result, Trial { periods, since: it.since, stage: it.stage, standard: @plan.standard })
  } else {
    result is none
  }

  Running { stage, since } = try @running()
  Trial { periods, since, stage, standard: @plan.standard }
}

// Who would have the update after one more step forward.
pub fn Rollout.next_audience(self) -> Audience {
  claim @audience() == :everyone or result.percent() > @audience().percent()
  claim if result is :share(share) { @plan.has_stage(share) } else { result == :everyone }

  // No stage is skipped.
  claim every it in @plan.stages { not (@audience().percent() < it.share < result.percent()) }

  reached = @audience().percent()
  stage = @plan.stages.first_where(it => it.share > reached) else return :everyone
  :share(stage.share)
}

spec fn Rollout.is_one_step_on(self, earlier: Rollout, step: Step) -> Bool {
  @steps == earlier.steps + [step] and @differs_only_in_steps(earlier)
}

spec fn Rollout.differs_only_in_steps(self, earlier: Rollout) -> Bool {
  @name == earlier.name
    and @plan == earlier.plan
    and @calendar == earlier.calendar
    and @outages == earlier.outages
    and identical(@ledger, earlier.ledger)
}

spec fn Rollout.is_in_order(self, at: Moment, now: Moment) -> Bool {
  at <= now and if @steps.last() is some(last) { last.at <= at }
}

// Whether every outage has ended, and none has this moment in it.
pub spec fn Rollout.is_clear_of_outages(self, at: Moment) -> Bool {
  every it in @outages { it.to is some(end) and (at < it.from or at >= end) }
}

// Whether the running stage may be widened at a moment, going by these periods. The board's
// advice and `widen` both claim to follow this, so they can't disagree.
pub spec fn Rollout.may_widen(self, periods: [Period], at: Moment) -> Bool {
  @trial(periods) is some(it)
    and verdict.has_passed(it)
    and faults.worsening(it).is_empty()
    and not @calendar.is_closed(tallinn.date(at))
    and @is_clear_of_outages(at)
    and every method: Method { freshness.is_fresh(it, method, @plan.age_limit, at) }
}

// Begins the first stage, either for the first time or after a retreat.
pub fn Rollout.start(edit self, at: Moment, now: Moment) {
  claim if fails { identical(self, old self) }
  claim if succeeds {
    old @audience() == :nobody and @audience() == :share(@plan.stages[0].share)
  }

  claim if succeeds {
    @is_one_step_on(old self, Step { at, to: :share(@plan.stages[0].share) })
  }

  claim succeeds
    == old (@audience() == :nobody
      and @is_in_order(at, now)
      and not @calendar.is_closed(tallinn.date(at)))

  if @audience() != :nobody { fail Refusal.already_started }
  @check_time(at, now)
  @check_day(at)
  @steps.push(Step { at, to: @next_audience() })
}

// A step may be written down late, or from a dialog that was opened before the advice changed. So
// it has to be right both on what was known at its time, and on all that's known now.
pub fn Rollout.widen(edit self, at: Moment, now: Moment) {
  claim if fails { identical(self, old self) }
  claim if succeeds {
    old @running() is some(running) and every method: Method {
      waited(old @periods(), running.since, method) >= running.stage.minimum(method)
    }
  }

  claim if succeeds and old @trial(@periods()) is some(it) { faults.has_minimum_since_faults(it) }
  claim if succeeds { @is_clear_of_outages(at) and @is_clear_of_outages(now) }
  claim if succeeds {
    @is_one_step_on(old self, Step { at, to: old @next_audience() })
  }

  claim succeeds
    == old (@is_in_order(at, now)
      and @may_widen(@periods().filter(it => it.span.to <= at), at)
      and @may_widen(@periods(), now))

  @check_time(at, now)
  periods = @periods()

  // The claims make trials of their own, and take a long search without these.
  spec then = periods.filter(it => it.span.to <= at)
  prove identical(@trial(@periods().filter(it => it.span.to <= at)), @trial(then))
  prove @may_widen(@periods(), now) == @may_widen(periods, now)
  prove @may_widen(@periods().filter(it => it.span.to <= at), at) == @may_widen(then, at)

  @check_advice(periods, at, now)
  prove if @trial(@periods()) is some(it) {
    faults.worsening(it).is_empty() and faults.has_minimum_since_faults(it)
  }

  @steps.push(Step { at, to: @next_audience() })
}

pub fn Rollout.retreat(edit self, at: Moment, now: Moment) {
  // Neither a blackout nor a lack of evidence ever keeps users on a bad update.
  claim succeeds
    == (old @steps.last() is some(last) and last.to != :nobody and last.at <= at <= now)
  claim if succeeds { @audience() == :nobody } else { identical(self, old self) }
  claim if succeeds { @is_one_step_on(old self, Step { at, to: :nobody }) }

  if @audience() == :nobody { fail Refusal.nothing_to_withdraw }
  @check_time(at, now)
  @steps.push(Step { at, to: :nobody })
}

pub fn Rollout.take_back_step(edit self) {
  spec kept = (old @steps)[..max(old @steps.size - 1, 0)]
  claim fails == (kept.last()?.to is some(:share(share)) and not @plan.has_stage(share))
  claim if succeeds {
    @steps == kept and @differs_only_in_steps(old self)
  } else {
    identical(self, old self)
  }

  if @steps.size >= 2
      and @steps[@steps.size - 2].to is :share(share)
      and not @plan.has_stage(share) {
    fail Refusal.stage_is_gone(share)
  }

  _ = @steps.pop()
}

pub fn Rollout.replan(edit self, revised: Plan) {
  claim fails == (old @audience() is :share(share) and not revised.has_stage(share))
  claim if succeeds {
    identical(self, Rollout { ..old self, plan: revised })
  } else {
    identical(self, old self)
  }

  if @audience() is :share(share) and not revised.has_stage(share) {
    fail Refusal.drops_running_stage(share)
  }

  @plan = revised
}

fn Rollout.check_advice(self, periods: [Period], at: Moment, now: Moment) {
  claim succeeds
    == (@may_widen(periods.filter(it => it.span.to <= at), at) and @may_widen(periods, now))
  claim if succeeds and @trial(periods) is some(it) { faults.has_minimum_since_faults(it) }

  @check_outages(at, now)
  known_now = @trial(periods) else fail Refusal.not_passed
  ended = ended_by(periods, at)
  known_then = Trial { ..known_now, periods: ended }
  check_evidence(known_then, known_now)
  @check_day(at)
  if @calendar.closure(tallinn.date(now)) is some(closure) { fail Refusal.closed_today(closure) }
  @check_age(known_then, known_now, at, now)
}

fn check_evidence(known_then: Trial, known_now: Trial) {
  if verdict.assess(known_then).verdict != :widen or verdict.assess(known_now).verdict != :widen {
    fail Refusal.not_passed
  }

  worsening_now = faults.worsening(known_now)
  if not worsening_now.is_empty() { fail Refusal.worsening(worsening_now.map(it => it.method)) }
  worsening_then = faults.worsening(known_then)
  if not worsening_then.is_empty() {
    fail Refusal.was_worsening(worsening_then.map(it => it.method))
  }
}

fn Rollout.check_age(self, known_then: Trial, known_now: Trial, at: Moment, now: Moment) {
  stale_now = freshness.stale(known_now, @plan.age_limit, now)
  if not stale_now.is_empty() { fail Refusal.stale(stale_now) }
  stale_then = freshness.stale(known_then, @plan.age_limit, at)
  if not stale_then.is_empty() { fail Refusal.was_stale(stale_then) }
}

fn Rollout.check_outages(self, at: Moment, now: Moment) {
  claim succeeds == (@is_clear_of_outages(at) and @is_clear_of_outages(now))

  if @outages.first_where(it => it.is_going_on(now)) is some(it) {
    fail Refusal.outage_going_on(it)
  }

  if @outages.first_where(it => it.covers(at)) is some(it) { fail Refusal.inside_outage(it) }
}

fn Rollout.check_time(self, at: Moment, now: Moment) {
  if at > now { fail Refusal.in_the_future }
  if @steps.last() is some(last) and at < last.at { fail Refusal.before_last_step }
}

fn Rollout.check_day(self, at: Moment) {
  if @calendar.closure(tallinn.date(at)) is some(closure) { fail Refusal.closed(closure) }
}
