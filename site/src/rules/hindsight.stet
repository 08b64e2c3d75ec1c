// Reports come late, so a stage may only show harm once it has been widened.
import ./evidence { waited }
import ./faults
import ./period { Method, ended_by }
import ./plan { Plan, Share, Stage }
import ./rollout { Rollout, Running }
import ./trial { Trial }
import ./verdict { Finding }

pub data Warning { share: Share, methods: List<Method> }

// A stage that was ended by a widening.
data Past { share: Share, since: Moment, until: Moment }

// The methods that were harmed in the stage before the latest widening, and haven't passed since.
pub fn warning(rollout: Rollout) -> Warning? {
  claim every method: Method {
    (result is some(it) and it.methods.has(method))
      == (widened_stage(rollout) is some(past)
        and harmed_in(rollout, past).has(method)
        and not has_passed_running_stage(rollout, method))
  }

  claim if result is some(it) {
    it.share == widened_stage(rollout)?.share and not it.methods.is_empty()
  }

  past = try widened_stage(rollout)
  methods = harmed_in(rollout, past).filter(it => not has_passed_running_stage(rollout, it))
  if methods.is_empty() { none } else { Warning { share: past.share, methods } }
}

fn widened_stage(rollout: Rollout) -> Past? {
  claim if rollout.audience() == :nobody { result is none }

  [.., began, ended] = rollout.steps[..] else return none
  :share(share) = began.to else return none
  if ended.to == :nobody { none } else { Past { share, since: began.at, until: ended.at } }
}

fn harmed_in(rollout: Rollout, past: Past) -> List<Method> {
  periods = ended_by(rollout.periods(), past.until)
  stage = minimums_for(past.share, rollout.plan)
  harmed(Trial { periods, since: past.since, stage, standard: rollout.plan.standard })
}

// A method is harmed if its totals call for a retreat, or it has a fault that isn't cleared.
fn harmed(trial: Trial) -> List<Method> {
  claim every method: Method {
    result.has(method)
      == (verdict.risk(evidence.sample(trial.periods, trial.since, method), trial.standard)
          == :beyond
        or faults.worsening(trial).any(it => it.method == method))
  }

  findings = verdict.assess(trial).findings
  worsening = faults.worsening(trial)
  methods_of(findings.filter(it => it.risk == :beyond) + worsening)
}

fn methods_of(findings: [Finding]) -> List<Method> {
  claim every method: Method {
    result.has(method) == findings.any(it => it.method == method)
  }

  Method.all.filter(method => findings.any(it => it.method == method))
}

// A stage that's over can be taken out of the plan, and that mustn't silence its warning.
fn minimums_for(share: Share, plan: Plan) -> Stage {
  claim if plan.has_stage(share) { result.share == share }

  plan.stages.first_where(it => it.share >= share) else plan.stages[plan.stages.size - 1]
}

fn has_passed_running_stage(rollout: Rollout, method: Method) -> Bool {
  claim result
    == (rollout.running() is some(it)
      and waited(rollout.periods(), it.since, method) >= it.stage.minimum(method)
      and verdict.is_within_both_ways(
        evidence.sample(rollout.periods(), it.since, method),
        rollout.plan.standard,
      ))

  Running { stage, since } = rollout.running() else return false
  periods = rollout.periods()
  trial = Trial { periods, since, stage, standard: rollout.plan.standard }
  verdict.assess(trial).findings.any(it => it.method == method and it.passes())
}
