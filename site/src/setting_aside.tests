// What a marked outage does to the counts and the advice.
import test_tabs { BrowserTab, css }
import ./page_helpers {
  advice, badges, counts, download, in_first_stage, mark, monday_hour, offer, on_monday, on_sunday,
  opened_elsewhere, paste, record, report_of, started, warns_of,
}

with test_tabs

fn expect_without_outages(tab: BrowserTab, sterner: Str) {
  expect tab.texts(css("#without-outages")) == ["Without outages, it would be {sterner}."]
}

test "an outage sets a period aside for its own methods, until it's removed" {
  report = monday_hour(9, ["card,old,1000,9000", "card,new,300,2700"]) + monday_hour(10)
  tab = started(at: on_monday(9))
  paste(tab, report)
  expect advice(tab) == "Hold"

  mark(tab, "Card", "09:20", "09:40")
  expect advice(tab) == "Widen" and counts(tab) == in_first_stage("2,940", "5,880", "5,880")
  expect_without_outages(tab, "Hold")

  offer(tab, report)
  expect tab.is_disabled("Add the counts")
  tab.click("Cancel")
  expect advice(tab) == "Widen" and counts(tab) == in_first_stage("2,940", "5,880", "5,880")

  for button in ["Outages", "Remove Provider down"] { tab.click(button) }
  expect advice(tab) == "Hold" and counts(tab) == in_first_stage("3,240", "5,880", "5,880")
  expect tab.count(css("#without-outages, .set-aside")) == 0
}

const old_cards_down = monday_hour(9, ["card,old,0,5000", "card,new,92,8"])
  + monday_hour(10, ["card,old,9900,100", "card,new,920,80"])

test "an outage that was marked before the paste stops the old version flattering the new" {
  tab = started(at: on_monday(9))
  mark(tab, "Card", "09:00", "10:00")
  paste(tab, old_cards_down)
  expect advice(tab) == "Retreat" and counts(tab) == in_first_stage("920", "5,880", "5,880")
}

test "a period that's set aside isn't fresh, after an undo, a reload or a handover" {
  stale: List<Text> = ["Stale", "Stale", "Passed"]
  tab = started(at: on_sunday(9))
  paste(tab, report_of(on_sunday(9), on_sunday(10)) + monday_hour(10))
  expect advice(tab) == "Widen"
  mark(tab, "Card Phone", "10:00", "10:30")
  expect advice(tab) == "Hold" and badges(tab) == stale
  tab.click("Undo")
  expect advice(tab) == "Widen"

  mark(tab, "Card Phone", "10:00", "10:30")
  tab.reload()
  expect advice(tab) == "Hold" and badges(tab) == stale

  other = opened_elsewhere(download(tab))
  other.click("Replace")
  expect advice(other) == "Hold" and badges(other) == stale
}

test "Periods says which methods each period is set aside for, and keeps its counts" {
  tab = started(at: on_monday(7))
  paste(tab, [6, 7, 8, 9].map(it => monday_hour(it)).join("") + monday_hour(10, ["app,old,,"]))
  mark(tab, "Card", "06:00", "07:00")
  mark(tab, "Card App", "08:00", "10:01")
  mark(tab, "Phone", "09:00", "10:00")
  tab.click("Periods")
  expect tab.texts(css("tbody .badge, tbody small")) == [
    "Missing data", "Set aside for card and app",
    "Not counted", "Set aside for card, phone and app",
    "Partly counted", "Set aside for card and app",
    "Counted",
    "Began before stage", "Set aside for card",
  ]
  expect tab.texts(css("tbody tr:first-child > *"))[3..5] == ["9,800 / 200", "2,940 / 60"]
}

test "an outage doesn't excuse doing worse than the old version" {
  tab = started(at: on_monday(8))
  paste(tab, monday_hour(8) + monday_hour(9, ["phone,new,0,300"]))
  expect advice(tab) == "Retreat"
  mark(tab, "Phone", "09:00", "10:00")
  expect advice(tab) == "Hold" and badges(tab) == ["Passed", "Worsening", "Passed"]
  expect warns_of(tab, "phone")
  expect_without_outages(tab, "Retreat")
  paste(tab, monday_hour(10))
  expect advice(tab) == "Widen" and not warns_of(tab, "phone")
  expect_without_outages(tab, "Retreat")

  record(tab, "Widen to 10%")
  tab.click("Steps")
  expect tab.texts(css("#steps small")) == [
    "Failures on the new version in the stage before: card 180 of 9,000, phone 120 of 6,000, app 180 of 9,000.",
    "Outages in that stage: “Provider down” (phone, Mon 1 Mar, 09:00–10:00).",
  ]
}

test "an outage explains failures in a period with missing data, if it has the old counts" {
  blank = each("app,old,,", "card,old,,")
  worsening: List<Text> = ["Worsening", "Passed", "Passed"]
  tab = started(at: on_monday(9))
  paste(tab, monday_hour(9) + monday_hour(10, [blank, "card,old,1000,9000", "card,new,30,270"]))

  expect advice(tab) == "Hold" and badges(tab) == worsening
  mark(tab, "Card", "10:00", "11:00")
  if blank == "app,old,," {
    expect advice(tab) == "Widen" and counts(tab) == in_first_stage("2,940", "2,940", "2,940")
    expect_without_outages(tab, "Hold")
  } else {
    expect advice(tab) == "Hold" and badges(tab) == worsening
  }
}

test "the board doesn't mention outages that leave the advice as it was, or make it sterner" {
  (from, to, expected) = each(("09:00", "10:00", "Widen"), ("09:00", "11:00", "Hold"))
  tab = started(at: on_monday(9))
  paste(tab, monday_hour(9) + monday_hour(10))
  mark(tab, "Card", from, to)
  expect advice(tab) == expected and tab.count(css("#without-outages")) == 0
}

test "Steps names the outages that overlapped a stage, and not those that touched it" {
  tab = started(at: on_monday(8))
  mark(tab, "Card", "07:00", "08:00", reason: "Before")
  mark(tab, "Card", "07:30", "08:01", reason: "Across")
  mark(tab, "App", "10:59", "", reason: "Late")
  mark(tab, "Phone", "11:00", "", reason: "After")
  record(tab, "Withdraw the update")
  tab.click("Steps")
  expect tab.texts(css("#steps small"))[1]
    == "Outages in that stage: “Across” (card, Mon 1 Mar, 07:30–08:01), “Late” (app, since Mon 1 Mar, 10:59)."
}

// The chart is seven hours wide.
test "each card says how many of the stage's periods are set aside, and the chart follows" {
  tab = started(at: on_monday(8))
  paste(tab, [7, 8, 9, 10].map(it => monday_hour(it, ["card,new,400,0"])).join(""))
  mark(tab, "Card", "07:00", "10:00")
  mark(tab, "Phone", "09:00", "10:00")
  tab.click("Overview")
  expect tab.texts(css(".set-aside")) == [
    "2 periods are set aside in this stage.",
    "1 period is set aside in this stage.",
    "0 periods are set aside in this stage.",
  ]
  expect tab.attribute(css(".by-card .seen"), "points") == "0,-0 28.57,-0 42.86,-100"
  expect tab.attribute(css(".by-app .seen"), "points") == "0,-0 14.29,-147 28.57,-294 42.86,-441"
  expect tab.attribute(css(".aside.by-card"), "style") == "left: 0%; right: 71.43%;"
  expect tab.count(css(".plot .aside")) == 2 and tab.count(css(".plot .gap")) == 0

  mark(tab, "App", "09:00", "10:00")
  tab.click("Overview")
  expect tab.count(css(".plot .gap")) == 1
}
