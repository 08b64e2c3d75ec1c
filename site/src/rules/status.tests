import ./calendar { Blackout }
import ./helpers { hour, hours, january, traffic }

test "a stage that has passed holds for as long as a blackout lasts" {
  var passed = Rollout("4.2")
  expect of(passed, hour(0)) is none
  passed.start(hour(0), hour(0))
  _ = passed.ledger.paste(traffic(hours(0, 1), 9000, 9000, 9000))
  passed.calendar.blackouts = [Blackout { reason: "Vote", first: january(12), last: january(12) }]
  expect [23, 24, 47, 48].filter_map(it => of(passed, hour(it))?.advice)
    == [:widen, :hold, :hold, :widen]
  expect of(passed, hour(24))?.opening?.day == january(13)
}
