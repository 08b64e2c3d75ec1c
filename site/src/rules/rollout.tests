import ./calendar { Blackout }
import ./helpers { fault, hour, hours, january, reading, traffic }

const later = hour(20)

// A rollout whose first stage began at midnight, and had plenty of evidence an hour later.
fn passed() -> Rollout {
  var rollout = Rollout("4.2")
  rollout.start(hour(0), later)
  _ = rollout.ledger.paste(traffic(hours(0, 1), 90_000, 90_000, 90_000))
  rollout
}

test "each stage has to earn its own evidence, all the way to everyone" {
  var rollout = passed()
  for stage in 1..=4 {
    rollout.widen(hour(stage), later)
    expect rollout.widen(hour(stage), later) fails Refusal.not_passed
    _ = rollout.ledger.paste(traffic(hours(stage, stage + 1), 90_000, 90_000, 90_000))
  }

  expect rollout.steps.map(it => it.to)
    == [:share(2), :share(10), :share(25), :share(50), :everyone]
  expect rollout.widen(hour(9), later) fails Refusal.not_passed
}

test "a step can't be dated before its evidence, before the last step or in the future" {
  var rollout = passed()
  expect rollout.widen(hour(1) - 1m, later) fails Refusal.not_passed
  expect rollout.retreat(hour(-1), later) fails Refusal.before_last_step
  expect rollout.widen(hour(3), hour(2)) fails Refusal.in_the_future
}

test "a blackout stops a start or a widening from midnight in Tallinn, but not a retreat" {
  var rollout = passed()
  rollout.calendar.blackouts.push(Blackout {
    reason: "Vote",
    first: january(12),
    last: january(12),
  })

  expect rollout.widen(hour(24), hour(48)) fails Refusal.closed(:blackout("Vote"))
  rollout.retreat(hour(24), hour(48))
  expect rollout.start(hour(47), hour(48)) fails Refusal.closed(:blackout("Vote"))
  rollout.start(hour(48), hour(48))
}

test "a widening can't be dated before a fresh fault, or to a time when one showed" {
  method = each(Method.all)
  var rollout = passed()
  _ = rollout.ledger.paste(traffic(hours(1, 4), 10, 10, 10) + fault(hours(4, 5), method))
  expect rollout.widen(hour(1), later) fails Refusal.worsening([method])
  expect rollout.widen(hour(5), later) fails Refusal.worsening([method])

  _ = rollout.ledger.paste(traffic(hours(5, 8), 9000, 9000, 9000))
  expect rollout.widen(hour(7), later) fails Refusal.was_worsening([method])
  expect rollout.widen(hour(8), later) succeeds
}

test "a widening isn't recorded over harm in an incomplete period" {
  var rollout = passed()
  _ = rollout.ledger.paste([reading(hours(1, 2), (:phone, :update), 0, 300)])
  expect rollout.widen(hour(1), later) fails Refusal.worsening([:phone])

  _ = rollout.ledger.paste(traffic(hours(2, 3), 0, 9000, 0))
  expect rollout.widen(hour(2), later) fails Refusal.was_worsening([:phone])
  expect rollout.widen(hour(3), later) succeeds
}

test "a widening needs a success within the age limit, both at its own time and now" {
  var rollout = passed()
  expect rollout.widen(hour(1), hour(25) + 1ms) fails Refusal.stale([:card, :phone, :app])

  // Neither failures nor a period with missing data make a method fresh.
  _ = rollout.ledger.paste(
    [reading(hours(30, 31), (:app, :update), 0, 1)]
      + traffic(hours(30, 31), 1, 1, 1)
      + traffic(hours(31, 32), 9, 9, 9)[1..]
  )
  expect rollout.widen(hour(32), hour(32)) fails Refusal.stale([:app])

  _ = rollout.ledger.paste(traffic(hours(32, 33), 0, 0, 1))
  expect rollout.widen(hour(32), hour(33)) fails Refusal.was_stale([:app])
  expect rollout.widen(hour(25), hour(33)) succeeds
}

test "a rollout that was saved without an age limit has one of 24 hours, and keeps its steps" {
  var rollout = passed()
  rollout.widen(hour(5), later)
  older = json.encode(rollout).replace(`,"age_limit":24`, "")
  expect not older.contains("age_limit") and json.try_decode<Rollout>(older) == rollout
}

test "a rollout that was saved before there were outages has none" {
  older = json.encode(passed()).replace(`"outages":[],`, "")
  expect not older.contains("outages") and json.try_decode<Rollout>(older) == passed()
}

test "after a retreat, the count starts again from nothing" {
  var rollout = passed()
  expect rollout.start(hour(2), later) fails Refusal.already_started
  rollout.retreat(hour(2), later)
  rollout.start(hour(3), later)
  expect rollout.audience() == :share(2)
  expect rollout.widen(hour(4), later) fails Refusal.not_passed
}

test "a new plan has to keep the stage that's running" {
  var rollout = passed()
  expect rollout.replan(Plan {
    ..usual_plan,
    stages: usual_plan.stages[1..],
  }) fails Refusal.drops_running_stage(2)

  rollout.replan(Plan { ..usual_plan, stages: usual_plan.stages[..1] })
  expect rollout.next_audience() == :everyone
}

test "a rollout reads back from JSON, unless its periods have been made to overlap" {
  var rollout = passed()
  _ = rollout.ledger.paste(traffic(hours(2, 3), 1, 1, 1))
  saved = json.encode(rollout)
  expect json.try_decode<Rollout>(saved) == rollout
  expect json.try_decode<Rollout>(saved.replace("{hour(2)}", "{hour(0)}")) is none
}

test "a rollout whose steps are out of order isn't read from JSON" {
  var rollout = passed()
  rollout.widen(hour(5), later)
  saved = json.encode(rollout)
  expect json.try_decode<Rollout>(saved.replace("{hour(5)}", "{hour(6)}")) is not none
  expect json.try_decode<Rollout>(saved.replace("{hour(5)}", "{hour(-1)}")) is none
}
