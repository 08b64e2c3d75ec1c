// Reports that have no line for a method and version that nobody used.
import test_tabs { css, open_tab }
import ./page_helpers {
  advice, counts, download, effect, in_first_stage, is_ticked_in, line, monday_hour, offer, paste,
  periods, short_report, started, without, zeros_checkbox,
}
import ./rules/helpers { hours, reading }
import ./rules/report as reports

with test_tabs

const eleven_seen = "11 lines seen before, which won't count again"

const one_in_partial_report =
  "1 line left missing, since this report doesn't repeat all of the period's earlier counts"

test "unticked, a period that leaves out a line has missing data" {
  tab = started("2027-03-01 09:00")
  tab.click("Paste counts")
  expect not tab.is_checked(zeros_checkbox)
  tab.paste("Report", short_report())
  expect effect(tab)
    == ["11 lines of new counts", "1 period with missing data, which won't count yet"]
  tab.click("Add the counts")
  expect advice(tab) == "Widen" and counts(tab) == in_first_stage("2,940", "2,940", "2,940")
}

test "ticked, the line is taken as zero, and both it and the tick outlast a reload" {
  tab = started("2027-03-01 09:00")
  offer(tab, short_report(), ticked: true)
  expect effect(tab) == ["11 lines of new counts", "1 line taken as zero"]
  tab.click("Add the counts")
  for _ in 0..2 {
    expect advice(tab) == "Widen" and counts(tab) == in_first_stage("2,940", "5,880", "5,880")
    tab.click("Periods")
    expect tab.texts(css("tbody tr:first-child > *"))[1..] == [
      "Mon 1 Mar, 10:00–11:00", "Counted",
      "9,800 / 200", "0 / 0", "9,800 / 200", "2,940 / 60", "9,800 / 200", "2,940 / 60",
    ]

    tab.reload()
  }

  tab.click("Paste counts")
  expect tab.is_checked(zeros_checkbox)
}

test "pasting the same report again with the tick puts it right, once, and can be undone" {
  tab = started("2027-03-01 09:00")
  paste(tab, short_report())
  offer(tab, short_report(), ticked: true)
  expect effect(tab) == ["0 lines of new counts", eleven_seen, "1 line taken as zero"]
  tab.click("Add the counts")
  expect advice(tab) == "Widen" and counts(tab) == in_first_stage("2,940", "5,880", "5,880")

  offer(tab, short_report(), ticked: true)
  expect effect(tab) == ["0 lines of new counts", eleven_seen, "0 lines taken as zero"]
  expect tab.is_disabled("Add the counts")
  tab.click("Cancel")
  tab.click("Undo")
  expect advice(tab) == "Widen" and counts(tab) == in_first_stage("2,940", "2,940", "2,940")
}

test "different counts for a line that was taken as zero are refused" {
  tab = started("2027-03-01 09:00")
  paste(tab, short_report(), ticked: true)
  offer(tab, line(10, "card,new,5,0"), ticked: true)
  expect tab.texts(css("#refused li"))
    == ["Line 1: Different counts were pasted before. To correct them, remove the period."]
  expect tab.is_disabled("Add the counts")
}

test "a method that's left out on both versions gets two zeros, and still has to wait" {
  tab = started("2027-03-01 10:00")
  offer(tab, without(monday_hour(10), "card"), ticked: true)
  expect effect(tab) == ["4 lines of new counts", "2 lines taken as zero"]
  tab.click("Add the counts")
  expect advice(tab) == "Hold" and counts(tab) == in_first_stage("0", "2,940", "2,940")
  expect ["card", "phone", "app"].map(it => tab.has_text(css("#method-{it} .badge"), "Passed"))
    == [false, true, true]
}

test "no period is made up for an hour that the report doesn't mention" {
  tab = started()
  offer(tab, monday_hour(8) + monday_hour(10), ticked: true)
  expect effect(tab) == ["12 lines of new counts", "0 lines taken as zero"]
  tab.click("Add the counts")
  expect advice(tab) == "Widen" and counts(tab) == in_first_stage("5,880", "5,880", "5,880")
  expect periods(tab) == ["Mon 1 Mar, 10:00–11:00", "Mon 1 Mar, 08:00–09:00"]
}

test "counts that the page has stay, with no complaint, when a report leaves them out" {
  tab = started()
  paste(tab, monday_hour(8) + monday_hour(10), ticked: true)
  offer(tab, without(monday_hour(10), "new"), ticked: true)
  expect effect(tab) == [
    "0 lines of new counts",
    "3 lines seen before, which won't count again",
    "0 lines taken as zero",
  ]

  expect tab.is_disabled("Add the counts")
  tab.click("Cancel")
  expect advice(tab) == "Widen" and counts(tab) == in_first_stage("5,880", "5,880", "5,880")
}

test "the figures follow the checkbox both ways" {
  tab = started()
  paste(tab, short_report())
  offer(tab, short_report(), ticked: true)
  expect tab.is_enabled("Add the counts")
  tab.click(zeros_checkbox)
  expect effect(tab) == ["0 lines of new counts", eleven_seen] and tab.is_disabled("Add the counts")
}

test "a zero is handed over just like one that was pasted" {
  tab = started()
  paste(tab, short_report(), ticked: true)
  with_zero_taken = download(tab)
  for button in ["Undo", "Paste counts", zeros_checkbox] { tab.click(button) }
  tab.paste("Report", short_report() + line(10, "card,new,0,0"))
  tab.click("Add the counts")
  expect download(tab) == with_zero_taken and tab.downloads().size == 2
}

test "a mistyped line's failures aren't taken as zero, and count once it's corrected" {
  tab = started()
  offer(tab, short_report() + line(10, "card,new,10,1,900"), ticked: true)
  expect effect(tab) == [
    "11 lines of new counts",
    "0 lines taken as zero",
    "1 line left missing, which may be among those refused",
    "1 period with missing data, which won't count yet",
    "1 line refused",
  ]

  tab.click("Add the counts")
  paste(tab, line(10, "card,new,10,1900"), ticked: true)
  expect advice(tab) == "Retreat"
}

test "when one of two blank lines comes late, the other isn't taken as zero" {
  tab = started("2027-03-01 09:00")
  paste(
    tab,
    monday_hour(9, ["card,new,198,2"]) + monday_hour(10, ["phone,new,,", "app,old,,"]),
    ticked: true,
  )
  expect advice(tab) == "Hold" and counts(tab) == in_first_stage("198", "2,940", "2,940")

  offer(tab, line(10, "app,old,9800,200"), ticked: true)
  expect effect(tab) == [
    "1 line of new counts",
    "0 lines taken as zero",
    one_in_partial_report,
    "1 period with missing data, which won't count yet",
  ]

  tab.click("Add the counts")
  expect advice(tab) == "Hold" and counts(tab) == in_first_stage("198", "2,940", "2,940")
  paste(tab, line(10, "phone,new,0,300"), ticked: true)
  expect advice(tab) == "Retreat"
}

test "correcting one of two refused lines doesn't turn the other into a zero" {
  tab = started("2027-03-01 09:00")
  paste(
    tab,
    monday_hour(9) + monday_hour(10, ["card,new,10,1,900", "phone,new,2,940,60"]),
    ticked: true,
  )
  paste(tab, line(10, "phone,new,2940,60"), ticked: true)
  expect advice(tab) == "Widen" and counts(tab) == in_first_stage("2,940", "2,940", "2,940")
  paste(tab, line(10, "card,new,10,1900"), ticked: true)
  expect advice(tab) == "Retreat"
}

test "a known period gets its zero from the whole report, and not from a part of it" {
  tab = started("2027-03-01 09:00")
  paste(tab, short_report())
  expect advice(tab) == "Widen" and counts(tab) == in_first_stage("2,940", "2,940", "2,940")

  offer(tab, without(monday_hour(10), "new"), ticked: true)
  expect effect(tab) == [
    "0 lines of new counts",
    "3 lines seen before, which won't count again",
    "0 lines taken as zero",
    one_in_partial_report,
  ]

  expect tab.is_disabled("Add the counts")
  tab.click("Cancel")
  offer(tab, short_report(), ticked: true)
  expect effect(tab) == ["0 lines of new counts", eleven_seen, "1 line taken as zero"]
  tab.click("Add the counts")
  expect advice(tab) == "Widen" and counts(tab) == in_first_stage("2,940", "5,880", "5,880")
}

test "one report may give a zero to one period, and leave a gap in others for each reason" {
  tab = started()
  paste(tab, without(monday_hour(8), "card,new"))
  report = line(8, "card,old,9800,200")
    + monday_hour(9, ["phone,new,x,5"])
    + without(monday_hour(10), "app,new")
  offer(tab, report, ticked: true)
  expect effect(tab) == [
    "10 lines of new counts",
    "1 line seen before, which won't count again",
    "1 line taken as zero",
    "1 line left missing, which may be among those refused",
    one_in_partial_report,
    "1 period with missing data, which won't count yet",
    "1 line refused",
  ]

  tab.click("Add the counts")
  expect advice(tab) == "Hold" and counts(tab) == in_first_stage("2,940", "2,940", "0")
}

test "a count that another tab pastes meanwhile isn't replaced by a zero" {
  tab = started()
  offer(tab, short_report(), ticked: true)
  other = open_tab("/")
  offer(other, monday_hour(10, ["card,new,5,0"]))
  for it in [other, tab] { it.click("Add the counts") }
  for it in [other, tab] {
    expect advice(it) == "Widen" and counts(it) == in_first_stage("2,945", "5,880", "5,880")
  }
}

test "seven weeks of hours that each have just one line are filled in at one paste" {
  set_time_limit(120s)
  tab = started("2027-01-11 00:00")
  lines = List.filled_by(7 * 7 * 24, i => reading(hours(i, i + 1), (:card, :update), 2, 0))
  offer(tab, reports.write(lines), ticked: true)
  expect effect(tab) == ["1,176 lines of new counts", "5,880 lines taken as zero"]
  tab.click("Add the counts")
  tab.reload()
  expect advice(tab) == "Hold" and counts(tab) == in_first_stage("2,352", "0", "0")
}

test "My rollout's checkbox is remembered as it was left, even with nothing pasted" {
  tab = open_tab("/")
  for expected in [false, true, false] {
    expect is_ticked_in(tab, "My rollout", then_click: true) == expected
    expect not is_ticked_in(tab, "Practice")
    tab.reload()
  }
}

test "Practice has its own checkbox, which isn't saved" {
  tab = open_tab("/")
  expect not is_ticked_in(tab, "Practice", then_click: true)
  expect not is_ticked_in(tab, "My rollout") and is_ticked_in(tab, "Practice")
  if each(true, false) { tab.reload() } else { tab.click("Reset") }
  expect not is_ticked_in(tab, "Practice") and not is_ticked_in(tab, "My rollout")
}

test "the checkbox still works when the browser can't save it" {
  tab = started()
  tab.set_storage_full(true)
  offer(tab, short_report(), ticked: true)
  expect tab.is_checked(zeros_checkbox)
  expect effect(tab) == ["11 lines of new counts", "1 line taken as zero"]
}
