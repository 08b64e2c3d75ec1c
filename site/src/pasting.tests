import test_tabs { css, open_tab, wait }
import ./page_helpers {
  advice, against_1_percent, effect, line, monday_hour, my_rollout, on_monday, on_sunday, paste,
  periods, reason, record, report_of, started,
}

with test_tabs

// The first stage needs 400 card, 800 phone and 2,000 app sign-ins.
test "one card sign-in short of the minimum holds, however often it's pasted" {
  tab = started()
  report = monday_hour(8, against_1_percent("399,0", "9000,0", "9000,0"))
  paste(tab, report + report)
  expect reason(tab) == "The new version needs more card sign-ins."

  tab.reload()
  tab.click("Paste counts")
  tab.type("Report", report)
  expect effect(tab) == ["0 lines of new counts", "6 lines seen before, which won't count again"]
  expect tab.is_disabled("Add the counts")
  tab.click("Cancel")

  paste(tab, monday_hour(9, against_1_percent("1,0", "0,0", "0,0")))
  expect advice(tab) == "Widen"
}

test "a period with a gap counts only once the gap is filled" {
  tab = started()
  paste(
    tab,
    monday_hour(8, against_1_percent("900,0", "9000,0", "9000,0"))
      .replace("app,old,48510,490", "app,old,,"),
  )
  expect advice(tab) == "Hold"
  paste(tab, line(8, "app,old,48510,490"))
  expect advice(tab) == "Widen"
}

test "the preview accounts for conflicts, overlaps, mistakes and gaps" {
  tab = started()
  paste(tab, monday_hour(8, against_1_percent("10,0", "10,0", "10,0")))
  tab.click("Paste counts")
  overlap = "2027-03-01 08:30,2027-03-01 09:30,card,new,5,0\n"
  tab.type(
    "Report",
    line(8, "card,new,11,0") + line(9, "fax,new,1,0") + overlap + line(9, "app,new,1,0"),
  )
  expect effect(tab) == [
    "1 line of new counts",
    "1 period with missing data, which won't count yet",
    "3 lines refused",
  ]

  expect tab.texts(css("#refused li")) == [
    "Line 1: Different counts were pasted before. To correct them, remove the period.",
    "Line 2: “fax” isn't card, phone or app.",
    "Line 3: It overlaps another period, so some sign-ins would be counted twice.",
  ]
}

test "two tabs that have the same report ready count it once" {
  set_time_limit(120s)
  tabs = [started(), open_tab("/")]
  for i, tab in tabs {
    tab.click("Paste counts")
    tab.type(
      "Report",
      monday_hour(8, against_1_percent("397,0", "9000,0", "9000,0"))
        + monday_hour(9 + i, against_1_percent("1,0", "0,0", "0,0")),
    )
  }

  for tab in tabs { tab.click("Add the counts") }
  for tab in tabs {
    expect tab.texts(css("#method-card .count")) == ["399 of 400 sign-ins"]
  }
}

test "the practice report has one new hour and one that's been seen" {
  tab = open_tab("/")
  tab.click("Paste counts")
  tab.click("Use the last two hours")
  expect effect(tab) == ["6 lines of new counts", "6 lines seen before, which won't count again"]
}

test "the table lists the newest period first, and says which ones count" {
  tab = started()
  tab.click("Periods")
  expect tab.is_visible("No periods have been pasted yet.")
  paste(
    tab,
    monday_hour(8, against_1_percent("1,2", "3,4", "5,6"))
      + monday_hour(9, against_1_percent("7,8", ",", "9,0"))
      + monday_hour(7, against_1_percent("0,0", "0,0", "0,0")),
  )
  expect tab.texts(css("tbody .badge")) == ["Missing data", "Counted", "Began before stage"]
  expect tab.texts(css("tbody tr:first-child > *"))[1..] == [
    "Mon 1 Mar, 09:00–10:00", "Missing data",
    "48,510 / 490", "7 / 8", "48,510 / 490", "missing", "48,510 / 490", "9 / 0",
  ]
}

test "a blank template's period has missing data, and counts once it's filled in and in a stage" {
  tab = my_rollout()
  for button in ["Periods", "Paste counts", "Use a blank template"] { tab.click(button) }
  blanks = ["card", "phone", "app"].flat_map(method => ["{method},old,,", "{method},new,,"])
  lines = blanks.map(it => "2027-03-01T10:00:00+02:00,2027-03-01T11:00:00+02:00,{it}\n")
  expect tab.value("Report") == "from,to,method,version,successes,failures\n" + lines.join("")

  tab.click("Add the counts")
  expect periods(tab) == ["Mon 1 Mar, 10:00–11:00"]
  expect tab.texts(css("tbody .badge")) == ["Missing data"]
  paste(tab, monday_hour(10))
  expect tab.texts(css("tbody .badge")) == ["No stage running"]
  record(tab, "Start at 2%", at: on_monday(10))
  expect tab.texts(css("tbody .badge")) == ["Counted"] and advice(tab) == "Widen"
}

test "wrong counts are corrected by removing their period and pasting it again" {
  tab = started()
  paste(
    tab,
    monday_hour(8, against_1_percent("300,0", "1,0", "1,0"))
      + monday_hour(9, against_1_percent("5,0", "1,0", "1,0")),
  )
  tab.click("Periods")
  tab.click(css("tbody tr:last-child input"))
  tab.click("Remove selected")
  paste(tab, monday_hour(8, against_1_percent("30,0", "1,0", "1,0")))
  tab.click("Overview")
  expect tab.texts(css("#method-card .count")) == ["35 of 400 sign-ins"]
}

test "every selected period is removed, and no other" {
  tab = started()
  for (hour, card) in [(8, "100,0"), (9, "20,0"), (10, "3,0")] {
    paste(tab, monday_hour(hour, against_1_percent(card, "1,0", "1,0")))
  }

  tab.click("Periods")
  tab.click(css("tbody tr:first-child input"))
  tab.click(css("tbody tr:last-child input"))
  tab.click("Remove selected")
  tab.click("Overview")
  expect tab.texts(css("#method-card .count")) == ["20 of 400 sign-ins"]
}

test "with storage full, a paste says that its counts weren't saved" {
  tab = started()
  tab.set_storage_full(true)
  paste(tab, monday_hour(9))
  expect not tab.is_visible("Pasted 1 period.")
  expect tab.has_text(css("body"), "The counts weren't saved")
}

type Place = roomy | full | practice

test "a paste reports success exactly when its counts are kept, whatever became of the last one" {
  set_time_limit(120s)
  tab = started()
  for hour in [8, 9] {
    place = each(Place.all)
    tab.set_storage_full(place != :roomy)
    tab.click(if place == :practice { "Practice" } else { "My rollout" })
    before = tab.stored(:local, "rollout")
    paste(tab, monday_hour(hour).replace("2027-03-01", "2027-02-01"))

    // Practice promises to save nothing.
    is_kept = place == :practice or tab.stored(:local, "rollout") != before
    expect tab.count(css("[data-kind=success]")) == if is_kept { 1 } else { 0 }
    expect tab.has_text(css("body"), "The counts weren't saved") != is_kept
    wait(15s)
  }
}

test "a period's checkbox is named in Tallinn time, even if the period wasn't saved" {
  tab = started()
  tab.set_storage_full(true)
  paste(tab, monday_hour(9))
  tab.click("Periods")
  expect tab.attribute(css("tbody input"), "aria-label") == "Select Mon 1 Mar, 09:00–10:00"
}

test "every checkbox is named as its row shows, in winter and summer and in either order" {
  tab = started()
  paste(
    tab,
    monday_hour(9)
      + report_of(on_sunday(0), on_monday(0))
      + report_of("2026-07-01T21:30Z", "2026-07-01T21:45Z"),
  )

  tab.click("Periods")
  for _ in 0..2 {
    for row in 1..=3 {
      shown = tab.texts(css("tbody tr:nth-child({row}) > *"))[1]
      expect tab.attribute(css("tbody tr:nth-child({row}) input"), "aria-label") == "Select {shown}"
    }

    tab.click("Period")
  }

  expect tab.count(css("[aria-label*='.000Z']")) == 0
}
