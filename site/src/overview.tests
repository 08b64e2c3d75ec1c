import test_tabs { BrowserTab, css, open_tab }
import ./page_helpers {
  advice, against_1_percent, badges, counts, in_first_stage, monday_hour, paste, started,
}

with test_tabs

// The intervals for these counts were worked out apart from this program, at 99% confidence.
fn mixed_hour() -> BrowserTab {
  tab = started()
  paste(tab, monday_hour(10, against_1_percent("99,1", "980,20", "3800,200")))
  tab
}

test "each card has its own method's count, state and outlook" {
  tab = mixed_hour()
  expect advice(tab) == "Retreat"
  expect badges(tab) == ["Waiting", "Unclear", "Failing"]
  expect counts(tab) == in_first_stage("99", "980", "3,800")
  expect tab.attribute(css("#method-card .gauge div"), "style") == "width: 24%;"
  expect tab.texts(css(".outlook")) == [
    "The interval needs about 720 attempts. Expect that by Mon 1 Mar, 18:00.",
    "The interval needs about 6,516 attempts. Expect that by Mon 1 Mar, 17:00.",
    "The whole interval is over your tolerance.",
  ]
}

test "a card gives both failure rates, and draws the interval for their difference" {
  tab = mixed_hour()
  expect tab.texts(css("#method-phone dl div > *")) == [
    "Old", "1.00%", "0.89%–1.12%", "490 of 49,000 failed",
    "New", "2.00%", "1.14%–3.50%", "20 of 1,000 failed",
  ]

  expect tab.texts(css("figcaption strong"))
    == ["−0.89 to +6.98 points", "+0.13 to +2.50 points", "+3.18 to +4.97 points"]
  expect tab.attribute(css("#method-phone .interval"), "style") == "left: 42%; right: 27%;"
  expect tab.attribute(css("#method-phone .estimate"), "style") == "left: 53%;"
  expect tab.attribute(css("#method-phone .limit"), "style") == "left: 60%;"

  // The app's rise of 4 points stretches its scale to 2.5 points a fifth.
  expect tab.attribute(css("#method-app .interval"), "style") == "left: 65%; right: 20%;"
  expect tab.attribute(css("#method-app .limit"), "style") == "left: 52%;"
}

// Cards come at 100 an hour and need 720, which takes until 17:00. So the chart is ten hours wide.
test "the chart draws what was counted, the gap and the forecast" {
  tab = started()
  paste(
    tab,
    monday_hour(8, against_1_percent("100,0", "800,0", "2000,0"))
      + monday_hour(9, against_1_percent("300,0", ",", "1,0"))
      + monday_hour(10, against_1_percent("100,0", "0,0", "0,0")),
  )
  expect tab.attribute(css(".by-card .seen"), "points") == "0,-0 10,-25 20,-25 30,-50"
  expect tab.attribute(css(".by-app .seen"), "points") == "0,-0 10,-100 20,-100 30,-100"
  expect tab.attribute(css(".by-card .dashed"), "points")
    == "30,-50 40,-75 50,-100 60,-125 70,-150 80,-175 90,-200"
  expect tab.attribute(css(".plot .gap"), "style") == "left: 10%; right: 80%;"
  expect tab.attribute(css(".plot .now"), "style") == "right: 70%;"
  expect tab.attribute(css(".plot svg"), "viewBox") == "0 -125 100 125"
  expect tab.attribute(css(".plot .minimum"), "style") == "bottom: 80%;"
  expect tab.texts(css(".tick")) == ["09:00", "12:00", "15:00"]
}

test "the calendar marks each closed day, and the first open one" {
  tab = open_tab("/")
  for (kind, days) in [
    ("today", "12"),
    ("step", "18"),
    ("blackout", "15 16 17 24 1 2 3 4 5 6 7"),
    ("lead-up", "12 13 14 21 22 23 26 27 28"),
    ("weekend", "20"),
  ] {
    expect tab.texts(css(".day.{kind} [aria-hidden]")).join(" ") == days
  }
}

test "a blackout is listed as coming until its last day is over" {
  tab = open_tab("/")
  for _ in 0..5 { tab.click("Skip a day") }
  expect tab.texts(css("#weeks p"))[0] == "Tax returns open Mon 15 Feb to Wed 17 Feb"
  tab.click("Skip a day")
  expect tab.texts(css("#weeks p"))[0] == "Independence Day Wed 24 Feb"
}
