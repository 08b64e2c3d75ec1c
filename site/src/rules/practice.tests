import ./verdict { Verdict }

fn verdict_of(practice: Practice) -> Verdict? {
  verdict.assess(try practice.rollout.trial(practice.rollout.ledger.periods)).verdict
}

test "the example holds after its quiet night, and passes after a working day" {
  var practice = Practice()
  expect verdict_of(practice) == :hold
  practice.skip(24)
  expect verdict_of(practice) == :widen
}

test "broken phone sign-ins call for a retreat within hours" {
  var practice = Practice()
  practice.breaks_phones = true
  practice.skip(6)
  expect verdict_of(practice) == :retreat
}

test "the night has a gap, and the newest hour is still to be pasted" {
  var practice = Practice()
  night = practice.rollout.ledger.periods.filter(it => it.span.from >= february(11, 22))
  expect night.filter(it => not it.is_complete()).map(it => it.span.from) == [february(12, 2)]
  expect practice.rollout.ledger.paste(practice.report(hours_ago: 1)).all(it => it == :repeated)
  expect practice.rollout.ledger.paste(practice.report()).all(it => it == :added)
}

test "taking cards down fails them on both versions, and leaves the other methods alone" {
  var practice = Practice()
  usual = practice.report()
  practice.are_cards_down = true
  expect practice.report()[..2].all(it => it.counts is some(Counts { successes: 0, failures: 1.. }))
  expect practice.report()[2..] == usual[2..]
}
