import test_tabs { css, open_tab }
import ./page_helpers { advice, against_1_percent, monday_hour, paste, started }
import ./rules/helpers { hours, whole_period }
import ./rules/report

with test_tabs

test "clicking and typing at random never breaks the page" {
  set_time_limit(120s)
  tab = if each(true, false) { started() } else { open_tab("/") }
  tab.click(each("Overview", "Plan"))
  tab.run_random_steps(120)
}

test "seven weeks of hourly reports go in at one paste, with the largest counts" {
  set_time_limit(120s)
  tab = started(at: "2027-01-11 00:00")
  spans = List.filled_by(7 * 7 * 24, i => hours(i, i + 1))
  paste(tab, report.write(spans.flat_map(it => whole_period(it, 1_000_000_000, 1_000_000_000))))
  tab.reload()
  expect tab.texts(css("#method-app .count")) == ["1,176,000,000,000 of 2,000 sign-ins"]
}

test "periods in which nobody signed in, or everybody failed, pass nothing" {
  (counts, expected) = each(("0,0", "Hold"), ("0,4", "Hold"), ("0,5", "Retreat"))
  tab = started()
  paste(tab, monday_hour(8, against_1_percent(counts, counts, counts)))
  expect advice(tab) == expected
}
