// What each method is said to need, and when that should arrive.
import test_tabs { BrowserTab, css, open_tab, wait }
import ./page_helpers {
  advice, against_1_percent, badges, mark, monday_hour, on_monday, on_sunday, paste, report_of,
  save_plan, started,
}
import ./rules/tallinn

with test_tabs

fn forecast(tab: BrowserTab) -> List<Text> {
  tab.texts(css("#arrival dt + dd, #method-card .outlook"))
}

fn two_days_before_ten() -> Text {
  changes = ["card,old,4900,100", "phone,old,49000,1000", "app,old,98000,2000"]
    + ["card", "phone", "app"].map(it => "{it},new,0,0")
  first = tallinn.parse("2027-02-27 10:00")
  List
    .filled_by(48, i => first + 1h * i)
    .map(from => report_of(tallinn.write(from), tallinn.write(from + 1h), changes))
    .join("")
}

test "before a stage has counts, the forecast allows for the interval" {
  (tolerance, attempts, time) =
    each(("1.5", "1,005", "Mon 1 Mar, 21:00"), ("0.2", "36,316", "Tue 16 Mar, 14:00"))
  tab = started(on_monday(10))
  if tolerance != "1.5" {
    save_plan(tab, "Tolerated rise in failures", tolerance)
    tab.click("Overview")
  }

  paste(tab, two_days_before_ten())
  expected = [
    "About {time}",
    "The interval needs about {attempts} attempts. Expect that by {time}.",
  ]
  expect forecast(tab) == expected

  // An hour of just the expected traffic changes nothing.
  paste(tab, monday_hour(10, ["card,old,4802,98", "card,new,98,2"]))
  expect forecast(tab)[1] == expected[1]
}

test "a method that lacks only its minimum is told and forecast by that alone" {
  tab = started(on_monday(10))
  paste(tab, monday_hour(10, ["card,new,399,0"]))
  expect advice(tab) == "Hold"
  expect forecast(tab)
    == ["About Mon 1 Mar, 12:00", "It needs 1 more. Expect that by Mon 1 Mar, 12:00."]
}

test "the board forecasts from the slowest method, and asks for counts once they're due" {
  set_time_limit(120s)
  tab = started()
  expect tab.texts(css("#arrival dt + dd")) == ["Can't tell yet"]
  paste(tab, monday_hour(10, against_1_percent("99,1", "980,20", "4000,0")))
  expect tab.texts(css("#arrival dd"))
    == ["About Mon 1 Mar, 18:00", "This is rough until a whole day has been pasted."]
  wait(7h + 1m)
  expect advice(tab) == "Hold" and tab.texts(css("#arrival dt + dd")) == ["Due by now"]
}

test "with daily reports, the evidence comes at the end of the stage's first whole day" {
  tab = started(at: on_monday(10))
  changes = ["card", "phone", "app"].flat_map(it => ["{it},old,980000,20000", "{it},new,0,0"])
  paste(tab, report_of(on_sunday(0), on_monday(0), changes))
  expect tab.texts(css("#arrival dt + dd, #next-step dt + dd"))
    == ["About Wed 3 Mar, 00:00", "Wed 3 Mar"]
}

// The second rise is 1.44 points, which takes weeks to tell from the tolerance.
test "after a fault, a card says what its method needs to be cleared" {
  _ = test_tabs.open_blank_tab()
  wait(12h)
  tab = started()
  quiet = [9, 10, 11, 13, 14]
    .map(hour => monday_hour(hour, against_1_percent("0,0", "0,0", "0,0")))
    .join("")
  paste(
    tab,
    monday_hour(8, against_1_percent("900,0", "90000,0", "9000,0"))
      + quiet
      + monday_hour(12, against_1_percent("0,0", "0,90", "0,0")),
  )
  for (hour, phone, headline, badge, outlook) in [
    (
      15,
      "30,0",
      "Hold",
      "Worsening",
      "Its count began again after a fault. It needs 770 more. It should pass by Tue 2 Mar, 13:00.",
    ),
    (
      16,
      "770,20",
      "Hold",
      "Worsening",
      "Since its fault, its failures could still be too high. It should pass by Wed 7 Apr, 19:00.",
    ),
    (17, "900,0", "Widen", "Passed", "The stage's totals are inside your tolerance."),
  ] {
    paste(tab, monday_hour(hour, against_1_percent("0,0", phone, "0,0")))
    expect tab.texts(css(".board h2, #method-phone .badge, #method-phone .outlook"))
      == [headline, badge, outlook]
  }
}

// The night's counted periods have 55, 30, 8, 7, 2, 4, 11, 29 and 66 card successes on the update.
test "the board names the slowest method, and its card says how many it lacks" {
  tab = open_tab("/")
  expect tab.is_visible("The longest wait is for card sign-ins.")
  expect tab.has_text(css("#method-card .outlook"), "It needs 2,288 more.")
}

test "the slowest method is named, whichever it is" {
  (slowest, phone, app) = each(("phone", "200,0", "1900,0"), ("app", "700,0", "500,0"))
  tab = started()
  yesterday = monday_hour(0, against_1_percent("0,0", "0,0", "0,0"))
    .replace("2027-03-01 00:00", "2027-02-28 01:00")
  paste(tab, yesterday + monday_hour(10, against_1_percent("900,0", phone, app)))
  expect tab.texts(css("#arrival dd"))[1] == "The longest wait is for {slowest} sign-ins."
}

test "no date is given for a rise that's right at the tolerance" {
  tab = started()
  paste(tab, monday_hour(10, against_1_percent("900,0", "975,25", "4000,0")))
  expect tab.texts(css("#arrival dd, #next-step dd"))
    == ["Can't tell yet", "At these failure rates, phone sign-ins won't pass.", "No date"]
  expect tab.texts(css("#method-phone .outlook")) == ["More sign-ins like these won't settle it."]
}

test "no date is given for a stage that's heading for a retreat" {
  tab = started()
  expect tab.is_visible("Too few sign-ins have been reported to forecast from.")
  paste(tab, monday_hour(10, against_1_percent("900,0", "970,30", "4000,0")))
  expect tab.texts(css("#arrival dd, #next-step dd"))
    == ["Can't tell yet", "At these failure rates, phone sign-ins won't pass.", "No date"]
}

test "an outage's retries don't pass for traffic" {
  tab = started(at: on_monday(9))
  paste(
    tab,
    monday_hour(9, ["card,old,0,98000", "card,new,0,2000"]) + monday_hour(10, ["card,new,196,4"]),
  )

  expect tab.texts(css("#arrival dt + dd")) == ["About Mon 1 Mar, 14:00"]
  mark(tab, "Card", "09:00", "10:00")
  expect tab.texts(css("#arrival dt + dd")) == ["About Mon 1 Mar, 16:00"]
}

test "no card and no chart forecasts during an outage, and a retreat is still advised" {
  tab = started(at: on_monday(9))
  paste(tab, monday_hour(9, ["card,new,99,1"]))
  expect tab.has_text(css("#method-card .outlook"), "Expect that by")
  mark(tab, "App", "10:15", "")
  tab.click("Overview")
  expect tab.has_text(css("#method-card .outlook"), "There's no date during an outage.")
  expect tab.attribute(css(".by-card .dashed"), "points") == ""

  paste(tab, monday_hour(10, ["phone,new,0,900"]))
  expect advice(tab) == "Retreat"
  expect tab.is_visible("An outage is going on: “Provider down” (app, since Mon 1 Mar, 10:15).")
}

test "a card that's on course for a retreat says at how many attempts, and when" {
  tab = started(on_monday(10))
  paste(tab, monday_hour(10, ["card,new,955,45"]))
  expect advice(tab) == "Hold" and badges(tab)[0] == "Unclear"
  expect tab.texts(css("#method-card .outlook"))
    == ["It's on course for a retreat at 2,406 attempts. Expect that by Mon 1 Mar, 13:00."]
}

test "a method that nobody uses is told its minimum, and gets no date" {
  tab = started(on_monday(10))
  paste(tab, monday_hour(10, ["card,old,0,0", "card,new,0,0"]))
  expect advice(tab) == "Hold" and badges(tab)[0] == "Waiting"
  expect tab.texts(css("#method-card .outlook"))
    == ["It needs 400 more. There's too little traffic to say when."]
}
