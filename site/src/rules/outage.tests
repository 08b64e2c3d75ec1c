import ./helpers { down, hour, hours, periods_of, whole_period }
import ./period { Reading }

fn four_hours() -> List<Reading> {
  [0, 1, 2, 3].flat_map(it => whole_period(hours(it, it + 1), 9, 1))
}

fn are_set_aside(outage: Outage) -> List<Bool> {
  periods_of(four_hours(), [outage]).map(it => it.set_aside == [:card])
}

test "the least overlap sets a period aside, but touching doesn't" {
  expect are_set_aside(down(:card, hours(1, 3))) == [false, true, true, false]
  expect are_set_aside(down(:card, Span { from: hour(1) - 1ms, to: hour(2) + 1ms }))
    == [true, true, true, false]
  expect are_set_aside(Outage { ..down(:card, hours(2, 3)), to: none })
    == [false, false, true, true]
}

test "outages that overlap each set aside their own methods" {
  outages = [down(:app, hours(0, 2)), down(:card, hours(1, 3)), down(:app, hours(1, 2))]
  expect periods_of(four_hours(), outages)
      .map(it => it.set_aside.map(method => method.name).join(" "))
    == ["app", "card app", "card", ""]
}
