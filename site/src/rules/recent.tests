import ./helpers { down, hours, ledger_of, periods_of, whole_period }
import ./period { Reading }

fn windows_of(readings: [Reading]) -> List<(Int, Int)> {
  windows(ledger_of(readings).periods, :card).map(it => (it.start, it.end))
}

fn whole(from: Int, to: Int) -> List<Reading> { whole_period(hours(from, to), 1, 0) }

test "a window slides along hourly periods, and takes a longer one whole" {
  hourly = [0, 1, 2, 3].flat_map(it => whole(it, it + 1))
  expect windows_of(hourly + whole(4, 28) + whole(28, 29))
    == [(0, 1), (0, 2), (0, 3), (1, 4), (4, 5), (4, 6)]
}

test "a period after a gap ends two windows, and one with missing data ends none" {
  expect windows_of(whole(0, 1) + whole(1, 8)[1..] + whole(8, 9)) == [(0, 1), (0, 3), (1, 3)]
}

test "a period that's set aside is a gap, for that method alone" {
  periods = periods_of(whole(0, 1) + whole(1, 8) + whole(8, 9), [down(:card, hours(2, 3))])
  expect windows(periods, :card).map(it => (it.start, it.end)) == [(0, 1), (0, 3), (1, 3)]
  expect windows(periods, :app).map(it => (it.start, it.end)) == [(0, 1), (1, 2), (1, 3)]
}
