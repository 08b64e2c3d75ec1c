import ./helpers { fault, hour, hours, reading, traffic }
import ./period { Reading }
import ./plan { Standard, usual_plan }

// The 2% stage passes in its first hour, and is widened at 10:00. Then these are pasted.
fn widened(late: [Reading]) -> Rollout {
  var found = Rollout("4.2")
  found.start(hour(1), hour(1))
  _ = found.ledger.paste(traffic(hours(1, 2), 90_000, 90_000, 90_000))
  found.widen(hour(10), hour(10))
  _ = found.ledger.paste(late)
  found
}

test "only the periods of the stage before are judged" {
  (from, to, is_warned_of) =
    each((0, 1, false), (8, 9, true), (9, 10, true), (9, 11, false), (10, 11, false))
  expect (warning(widened(fault(hours(from, to), :card))) is not none) == is_warned_of
}

test "each method's warning ends when it has passed the running stage, and not before" {
  var harmed =
    widened([reading(hours(9, 10), (:app, :update), 50, 50)] + fault(hours(9, 10), :card))
  _ = harmed.ledger.paste(traffic(hours(10, 11), 2499, 9000, 9999))
  expect warning(harmed) == Warning { share: 2, methods: [:card, :app] }
  _ = harmed.ledger.paste(traffic(hours(11, 12), 1, 0, 0))
  expect warning(harmed) == Warning { share: 2, methods: [:app] }

  // The app has its minimum now, but a rise that's right at the tolerance.
  _ = harmed.ledger.paste(
    [reading(hours(12, 13), (:app, :update), 1, 152)] + traffic(hours(12, 13), 0, 0, 1)
  )
  expect warning(harmed) == Warning { share: 2, methods: [:app] }
}

test "a fault that was cleared before the widening isn't warned of" {
  (since_then, is_warned_of) = each((399, true), (400, false))
  late = [reading(hours(5, 6), (:card, :update), 50, 50)] + traffic(hours(6, 7), since_then, 1, 1)
  var harmed = widened(late)

  // At the usual tolerance, the interval would need more than the minimum.
  harmed.replan(Plan { ..usual_plan, standard: Standard { tolerance: 5, confidence: :ninety } })
  expect (warning(harmed) is not none) == is_warned_of
}

test "taking the stage out of the plan doesn't end its warning" {
  var harmed = widened(fault(hours(9, 10), :phone))
  harmed.replan(Plan { ..usual_plan, stages: usual_plan.stages[1..] })
  expect warning(harmed) == Warning { share: 2, methods: [:phone] }
}

test "after a second widening, it's the second stage that's judged" {
  var twice = widened(traffic(hours(10, 11), 90_000, 90_000, 90_000))
  twice.widen(hour(20), hour(20))
  _ = twice.ledger.paste(fault(hours(9, 10), :card) + fault(hours(19, 20), :app))
  expect warning(twice) == Warning { share: 10, methods: [:app] }
}
