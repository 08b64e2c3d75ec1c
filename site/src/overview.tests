import test_tabs { BrowserTab, css, open_tab, wait }
import ./page_helpers {
  advice, against_1_percent, badges, counts, in_first_stage, monday_hour, on_monday, on_sunday,
  paste, report_of, started, warns_of,
}

with test_tabs

// The intervals for these counts were worked out apart from this program, at 99% confidence.
fn mixed_hour() -> BrowserTab {
  tab = started()
  paste(tab, monday_hour(10, against_1_percent("99,1", "980,20", "3800,200")))
  tab
}

test "each card has its own method's count, state and outlook" {
  tab = mixed_hour()
  expect advice(tab) == "Retreat"
  expect badges(tab) == ["Waiting", "Unclear", "Failing"]
  expect counts(tab) == in_first_stage("99", "980", "3,800")
  expect tab.attribute(css("#method-card .gauge div"), "style") == "width: 24%;"
  expect tab.texts(css(".outlook")) == [
    "The interval needs about 720 attempts. Expect that by Mon 1 Mar, 18:00.",
    "The interval needs about 6,516 attempts. Expect that by Mon 1 Mar, 17:00.",
    "The whole interval is over your tolerance.",
  ]
}

test "a card gives both failure rates, and draws the interval for their difference" {
  tab = mixed_hour()
  expect tab.texts(css("#method-phone dl div > *")) == [
    "Old", "1.00%", "0.89%–1.12%", "490 of 49,000 failed",
    "New", "2.00%", "1.14%–3.50%", "20 of 1,000 failed",
  ]

  expect tab.texts(css("figcaption strong"))
    == ["−0.89 to +6.98 points", "+0.13 to +2.50 points", "+3.18 to +4.97 points"]
  expect tab.attribute(css("#method-phone .interval"), "style") == "left: 42%; right: 27%;"
  expect tab.attribute(css("#method-phone .estimate"), "style") == "left: 53%;"
  expect tab.attribute(css("#method-phone .limit"), "style") == "left: 60%;"

  // The app's rise of 4 points stretches its scale to 2.5 points a fifth.
  expect tab.attribute(css("#method-app .interval"), "style") == "left: 65%; right: 20%;"
  expect tab.attribute(css("#method-app .limit"), "style") == "left: 52%;"
}

test "the board forecasts from the slowest method, and asks for counts once they're due" {
  set_time_limit(120s)
  tab = started()
  expect tab.texts(css("#arrival dt + dd")) == ["Can't tell yet"]
  paste(tab, monday_hour(10, against_1_percent("99,1", "980,20", "4000,0")))
  expect tab.texts(css("#arrival dd"))
    == ["About Mon 1 Mar, 18:00", "This is rough until a whole day has been pasted."]
  wait(7h + 1m)
  expect advice(tab) == "Hold" and tab.texts(css("#arrival dt + dd")) == ["Due by now"]
}

test "with daily reports, the evidence comes at the end of the stage's first whole day" {
  tab = started(at: on_monday(10))
  changes = ["card", "phone", "app"].flat_map(it => ["{it},old,980000,20000", "{it},new,0,0"])
  paste(tab, report_of(on_sunday(0), on_monday(0), changes))
  expect tab.texts(css("#arrival dt + dd, #next-step dt + dd"))
    == ["About Wed 3 Mar, 00:00", "Wed 3 Mar"]
}

test "harm in a period that was left out gets a warning" {
  tab = started()
  paste(tab, monday_hour(8, against_1_percent("100,0", "500,500", ",")))
  expect advice(tab) == "Hold" and tab.has_text(css(".board .alert"), "Look into phone sign-ins.")
}

test "the warning is given however long the data has been missing" {
  tab = started()
  healthy =
    [8, 9].map(hour => monday_hour(hour, against_1_percent("100,0", "20000,0", ","))).join("")
  paste(tab, healthy + monday_hour(10, against_1_percent("100,0", "500,500", ",")))
  expect warns_of(tab, "phone")
}

// The second rise is 1.44 points, which takes weeks to tell from the tolerance.
test "after a fault, a card says what its method needs to be cleared" {
  _ = test_tabs.open_blank_tab()
  wait(12h)
  tab = started()
  quiet = [9, 10, 11, 13, 14]
    .map(hour => monday_hour(hour, against_1_percent("0,0", "0,0", "0,0")))
    .join("")
  paste(
    tab,
    monday_hour(8, against_1_percent("900,0", "90000,0", "9000,0"))
      + quiet
      + monday_hour(12, against_1_percent("0,0", "0,90", "0,0")),
  )
  for (hour, phone, headline, badge, outlook) in [
    (
      15,
      "30,0",
      "Hold",
      "Worsening",
      "Its count began again after a fault. It needs 770 more. It should pass by Tue 2 Mar, 13:00.",
    ),
    (
      16,
      "770,20",
      "Hold",
      "Worsening",
      "Since its fault, its failures could still be too high. It should pass by Wed 7 Apr, 19:00.",
    ),
    (17, "900,0", "Widen", "Passed", "The stage's totals are inside your tolerance."),
  ] {
    paste(tab, monday_hour(hour, against_1_percent("0,0", phone, "0,0")))
    expect tab.texts(css(".board h2, #method-phone .badge, #method-phone .outlook"))
      == [headline, badge, outlook]
  }
}

// Cards come at 100 an hour and need 720, which takes until 17:00. So the chart is ten hours wide.
test "the chart draws what was counted, the gap and the forecast" {
  tab = started()
  paste(
    tab,
    monday_hour(8, against_1_percent("100,0", "800,0", "2000,0"))
      + monday_hour(9, against_1_percent("300,0", ",", "1,0"))
      + monday_hour(10, against_1_percent("100,0", "0,0", "0,0")),
  )
  expect tab.attribute(css(".by-card .seen"), "points") == "0,-0 10,-25 20,-25 30,-50"
  expect tab.attribute(css(".by-app .seen"), "points") == "0,-0 10,-100 20,-100 30,-100"
  expect tab.attribute(css(".by-card .dashed"), "points")
    == "30,-50 40,-75 50,-100 60,-125 70,-150 80,-175 90,-200"
  expect tab.attribute(css(".plot .gap"), "style") == "left: 10%; right: 80%;"
  expect tab.attribute(css(".plot .now"), "style") == "right: 70%;"
  expect tab.attribute(css(".plot svg"), "viewBox") == "0 -125 100 125"
  expect tab.attribute(css(".plot .minimum"), "style") == "bottom: 80%;"
  expect tab.texts(css(".tick")) == ["09:00", "12:00", "15:00"]
}

test "the calendar marks each closed day, and the first open one" {
  tab = open_tab("/")
  for (kind, days) in [
    ("today", "12"),
    ("step", "18"),
    ("blackout", "15 16 17 24 1 2 3 4 5 6 7"),
    ("lead-up", "12 13 14 21 22 23 26 27 28"),
    ("weekend", "20"),
  ] {
    expect tab.texts(css(".day.{kind} [aria-hidden]")).join(" ") == days
  }
}

// The night's counted periods have 55, 30, 8, 7, 2, 4, 11, 29 and 66 card successes on the update.
test "the board names the slowest method, and its card says how many it lacks" {
  tab = open_tab("/")
  expect tab.is_visible("The longest wait is for card sign-ins.")
  expect tab.has_text(css("#method-card .outlook"), "It needs 2,288 more.")
}

test "the slowest method is named, whichever it is" {
  (slowest, phone, app) = each(("phone", "200,0", "1900,0"), ("app", "700,0", "500,0"))
  tab = started()
  yesterday = monday_hour(0, against_1_percent("0,0", "0,0", "0,0"))
    .replace("2027-03-01 00:00", "2027-02-28 01:00")
  paste(tab, yesterday + monday_hour(10, against_1_percent("900,0", phone, app)))
  expect tab.texts(css("#arrival dd"))[1] == "The longest wait is for {slowest} sign-ins."
}

test "a method that's inside the tolerance still waits for its minimum" {
  tab = started()
  paste(tab, monday_hour(8, against_1_percent("400,0", "799,0", "2000,0")))
  expect badges(tab) == ["Passed", "Waiting", "Passed"]
}

test "no date is given for a rise that's right at the tolerance" {
  tab = started()
  paste(tab, monday_hour(10, against_1_percent("900,0", "975,25", "4000,0")))
  expect tab.texts(css("#arrival dd, #next-step dd"))
    == ["Can't tell yet", "At these failure rates, phone sign-ins won't pass.", "No date"]
  expect tab.texts(css("#method-phone .outlook")) == ["More sign-ins like these won't settle it."]
}

test "no date is given for a stage that's heading for a retreat" {
  tab = started()
  expect tab.is_visible("Too few sign-ins have been reported to forecast from.")
  paste(tab, monday_hour(10, against_1_percent("900,0", "970,30", "4000,0")))
  expect tab.texts(css("#arrival dd, #next-step dd"))
    == ["Can't tell yet", "At these failure rates, phone sign-ins won't pass.", "No date"]
}

test "a blackout is listed as coming until its last day is over" {
  tab = open_tab("/")
  for _ in 0..5 { tab.click("Skip a day") }
  expect tab.texts(css("#weeks p"))[0] == "Tax returns open Mon 15 Feb to Wed 17 Feb"
  tab.click("Skip a day")
  expect tab.texts(css("#weeks p"))[0] == "Independence Day Wed 24 Feb"
}
