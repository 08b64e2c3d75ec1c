import ./helpers { down, hour, hours, periods_of, reading, traffic }
import ./period { Reading }

fn failing(at: Int, method: Method) -> List<Reading> {
  [reading(hours(at, at + 1), (method, :stable), 75, 25)] + traffic(hours(at, at + 1), 9, 9, 9)
}

test "a run is broken by a period that's healthy, absent, incomplete or set aside" {
  (between, set_aside) = each(
    (failing(2, :app), Method.app),
    (List<Reading>(), Method.app),
    (failing(2, :card)[..6].list(), Method.app),
    (failing(2, :card), Method.card),
  )

  readings = [-1, 0, 1, 3].flat_map(it => failing(it, :card)) + between
  found = possible_outages(periods_of(readings, [down(set_aside, hours(2, 3))]), hour(0))
  expect found.map(it => (it.method, it.span)) == [(:card, hours(3, 4)), (:card, hours(0, 2))]
}

test "each method has its own runs, whatever is set aside for the others" {
  readings = failing(0, :app) + failing(1, :phone)[..1] + failing(1, :app)
  found = possible_outages(periods_of(readings, [down(:card, hours(0, 1))]), hour(0))
  expect found.map(it => (it.method, it.span)) == [(:phone, hours(1, 2)), (:app, hours(0, 2))]
}
