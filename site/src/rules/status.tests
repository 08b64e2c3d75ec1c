import ./calendar { Blackout }
import ./helpers { fault, hour, hours, january, reading, traffic }
import ./period { Reading }
import ./plan { Plan }

test "a stage that has passed holds for as long as a blackout lasts" {
  var passed = Rollout("4.2")
  expect of(passed, hour(0)) is none
  passed.start(hour(0), hour(0))
  _ = passed.ledger.paste(traffic(hours(0, 1), 9000, 9000, 9000))
  passed.replan(Plan { ..passed.plan, age_limit: 48 })
  passed.calendar.blackouts = [Blackout { reason: "Vote", first: january(12), last: january(12) }]
  expect [23, 24, 47, 48].filter_map(it => of(passed, hour(it))?.advice)
    == [:widen, :hold, :hold, :widen]
  expect of(passed, hour(24))?.opening?.day == january(13)
}

test "with every minimum met, one method that's unclear or worsening holds the stage" {
  method = each(Method.all)
  var running = Rollout("4.2")
  running.start(hour(0), hour(0))
  healthy = traffic(hours(0, 1), 9000, 9000, 9000) + traffic(hours(1, 4), 10, 10, 10)
  at_the_tolerance: List<Reading> = [reading(hours(0, 1), (method, :update), 8865, 135)]
  for (change, advice) in [
    (traffic(hours(4, 5), 100, 100, 100), Verdict.widen),
    (fault(hours(4, 5), method), Verdict.hold),
    (at_the_tolerance, Verdict.hold),
  ] {
    running.ledger = helpers.ledger_of(change + healthy)
    expect of(running, hour(5))?.advice == advice
    expect of(running, hour(5))?.opening?.day == if advice == :widen { january(11) } else { none }
  }
}

test "a quiet night doesn't lift the hold after an evening's fault" {
  sign_ins = each(0, 3)
  var running = Rollout("4.2")
  running.start(hour(0), hour(0))
  day = traffic(hours(0, 19), 90_000, 90_000, 90_000) + traffic(hours(19, 22), 100, 100, 100)
  _ = running.ledger.paste(day + fault(hours(22, 23), :phone))
  expect of(running, hour(23))?.advice == :hold

  _ = running.ledger.paste(traffic(hours(23, 30), sign_ins, sign_ins, sign_ins))
  expect of(running, hour(30))?.advice == :hold
  expect running.widen(hour(30), hour(30)) fails rollout.Refusal.worsening([:phone])
}
