import time
import ./calendar { Blackout }
import ./helpers { down, fault, hour, hours, january, reading, traffic }
import ./period { Reading, Span }
import ./plan { Plan, usual_plan }
import ./trial { Trial }

test "a stage that has passed holds for as long as a blackout lasts" {
  var passed = Rollout("4.2")
  expect of(passed, hour(0)) is none
  passed.start(hour(0), hour(0))
  _ = passed.ledger.paste(traffic(hours(0, 1), 9000, 9000, 9000))
  passed.replan(Plan { ..passed.plan, age_limit: 48 })
  passed.calendar.blackouts = [Blackout { reason: "Vote", first: january(12), last: january(12) }]
  expect [23, 24, 47, 48].filter_map(it => of(passed, hour(it))?.advice)
    == [:widen, :hold, :hold, :widen]
  expect of(passed, hour(24))?.opening?.day == january(13)
}

test "with every minimum met, one method that's unclear or worsening holds the stage" {
  method = each(Method.all)
  var running = Rollout("4.2")
  running.start(hour(0), hour(0))
  healthy = traffic(hours(0, 1), 9000, 9000, 9000) + traffic(hours(1, 4), 10, 10, 10)
  at_the_tolerance: List<Reading> = [reading(hours(0, 1), (method, :update), 8865, 135)]
  no_day: time.Date? = none
  for (change, advice, day) in [
    (traffic(hours(4, 5), 100, 100, 100), Verdict.widen, some(january(11))),
    (fault(hours(4, 5), method), Verdict.hold, some(january(11))),
    (at_the_tolerance, Verdict.hold, no_day),
  ] {
    running.ledger = helpers.ledger_of(change + healthy)
    expect of(running, hour(5))?.advice == advice
    expect of(running, hour(5))?.opening?.day == day
  }
}

test "a quiet night doesn't lift the hold after an evening's fault" {
  sign_ins = each(0, 3)
  var running = Rollout("4.2")
  running.start(hour(0), hour(0))
  day = traffic(hours(0, 19), 90_000, 90_000, 90_000) + traffic(hours(19, 22), 100, 100, 100)
  _ = running.ledger.paste(day + fault(hours(22, 23), :phone))
  expect of(running, hour(23))?.advice == :hold

  _ = running.ledger.paste(traffic(hours(23, 30), sign_ins, sign_ins, sign_ins))
  expect of(running, hour(30))?.advice == :hold
  expect running.widen(hour(30), hour(30)) fails rollout.Refusal.worsening([:phone])
}

fn steady_hour(at: Int) -> List<Reading> { traffic(hours(at, at + 1), 900, 300, 900) }

// Phones need 800 sign-ins after the fault, which takes three hours. If its 50 failures are
// counted, the totals need about 4,700 too, which takes until 16:00.
test "a worsening method is forecast to pass when it then does, totals and all" {
  (is_counted, ready) = each((false, 12), (true, 16))
  var running = Rollout("4.2")
  running.start(hour(0), hour(0))
  for at in 0..8 { _ = running.ledger.paste(steady_hour(at)) }
  _ = running.ledger.paste([reading(hours(8, 9), (:phone, :update), 250, 50)])
  if is_counted { _ = running.ledger.paste(steady_hour(8)) }

  for now in 9..ready {
    status = of(running, hour(now)) else panic("a stage is running")
    expect status.advice == :hold
    if now < 12 {
      expect status.worsening.size == 1 and status.opening?.ready == hour(ready)
    }

    _ = running.ledger.paste(steady_hour(now))
  }

  expect of(running, hour(ready))?.advice == :widen
}

test "a worsening method gets no date if its sign-ins since the fault won't pass" {
  var running = Rollout("4.2")
  running.start(hour(0), hour(0))
  _ = running.ledger.paste(
    traffic(hours(0, 1), 90_000, 90_000, 90_000)
      + [
        reading(hours(1, 2), (:phone, :update), 0, 300),
        reading(hours(2, 3), (:phone, :update), 980, 20),
      ]
      + steady_hour(2)
  )

  status = of(running, hour(3)) else panic("a stage is running")
  expect status.outlooks[1].goal is :retreat(_) and status.opening is none
}

fn has_card_passed(rollout: Rollout) -> Bool {
  (stage, standard) = (usual_plan.stages[1], usual_plan.standard)
  periods = rollout.periods()
  verdict.assess(Trial { periods, since: hour(0), stage, standard }).findings[0].passes()
}

type Minutes = Int where 10 <= it <= 300

// One period of the 10% stage has been pasted, and the outages are in those that haven't.
test "the forecast allows for coming periods that will be set aside" (
  length: Minutes,
  marks: List<(Method, Minutes, Minutes)>,
) {
  var running = Rollout("4.2")
  running.replan(Plan { ..usual_plan, stages: usual_plan.stages[1..] })
  running.start(hour(0), hour(0))
  var end = hour(0) + 1m * length, now = end
  _ = running.ledger.paste(traffic(Span { from: hour(0), to: end }, 700, 9000, 9000))
  for (method, after, lasting) in marks {
    from = end + 1m * (after - 10)
    running.mark_outage(down(method, Span { from, to: from + 1m * lasting }))
    now = max(now, from + 1m * lasting)
  }

  promised = of(running, now)?.outlooks[0].arrival
  while not has_card_passed(running) {
    _ = running.ledger.paste(traffic(Span { from: end, to: end + 1m * length }, 700, 9000, 9000))
    end += 1m * length
  }

  expect promised == end
}
