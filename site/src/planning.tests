import test_tabs { BrowserTab, css }
import ./page_helpers {
  add_blackout, advice, against_1_percent, monday_hour, paste, reason, record, save_plan, started,
}

with test_tabs

// The first stage has just passed, and the plan is open.
fn planning() -> BrowserTab {
  tab = started()
  paste(tab, monday_hour(8, against_1_percent("400,0", "800,0", "2000,0")))
  tab.click("Plan")
  expect advice(tab) == "Widen"
  tab
}

test "each method's minimum is its own, and applies once it's saved" {
  (field, minimum) = each(("card", "401"), ("phone", "801"), ("app", "2001"))
  tab = planning()
  tab.type("Stage 1 {field}", minimum)
  tab.click("Overview")
  expect advice(tab) == "Widen"
  tab.click("Plan")
  tab.click("Save the plan")
  expect reason(tab) == "The new version needs more {field} sign-ins."
  tab.click("Undo")
  expect advice(tab) == "Widen" and tab.value("Stage 1 {field}") != minimum
}

// With no failures in 400, the card's interval ends at +0.64 points at 99%, and at −0.32 at 90%.
test "the tolerance and the confidence both bear on the advice" {
  tab = planning()
  save_plan(tab, "Tolerated rise in failures", "0.5")
  expect reason(tab) == "Every minimum is met, but card failures could still be too high."
  save_plan(tab, "Confidence", "90%")
  expect advice(tab) == "Widen"
}

test "stages can be added in any order, and removed" {
  tab = planning()
  tab.type("Name of the update", " Autumn release ")
  tab.click("Add a stage")
  tab.type("Stage 5 share", "5")
  tab.click("Remove stage 3")
  tab.click("Save the plan")
  tab.reload()
  expect tab.texts(css("#track li")) == ["2% of users, now", "5%", "10%", "50%", "Everyone"]
  expect tab.is_visible("Widen to 5%") and tab.texts(css("h1")) == ["Autumn release"]
}

test "a plan that's half filled, repeats a share or drops the running stage isn't saved" {
  tab = planning()
  saved = tab.stored(:local, "rollout")
  for (field, text, problem) in [
    ("Stage 2 app", "", "Fill in every field."),
    ("Name of the update", " ", "Fill in every field."),
    ("Stage 2 share", "50", "Give each stage a different share of users."),
    ("Stage 1 share", "3", "The 2% stage is running, so it has to stay in the plan."),
  ] {
    save_plan(tab, field, text)
    expect tab.texts(css("#plan .alert")) == [problem]
    tab.click("Discard changes")
  }

  save_plan(tab, "Stage 1 card", "0")
  expect tab.stored(:local, "rollout") == saved
}

test "a number that's out of range is refused with its range" {
  tab = planning()
  saved = tab.stored(:local, "rollout")
  for (field, low, high, problem) in [
    ("Stage 2 share", "0", "100", "A stage has from 1% to 99% of users."),
    ("Stage 2 card", "0", "1000000001", "A minimum is from 1 to a billion sign-ins."),
    ("Stage 3 phone", "-1", "1000000001", "A minimum is from 1 to a billion sign-ins."),
    ("Stage 4 app", "0", "1000000001", "A minimum is from 1 to a billion sign-ins."),
    (
      "Tolerated rise in failures",
      "0",
      "50.01",
      "The tolerated rise is from 0.01 to 50 percentage points.",
    ),
    ("Age limit for counts", "0", "721", "The age limit is from 1 to 720 whole hours."),
  ] {
    for text in [low, high] {
      save_plan(tab, field, text)
      expect tab.texts(css("#plan .alert")) == [problem]
      tab.click("Discard changes")
    }
  }

  tab.type("Days to keep clear before each blackout", "31")
  tab.press("enter")
  expect tab.is_visible("Keep from 0 to 30 days clear before each blackout.")
  expect tab.value("Days to keep clear before each blackout") == "0"
  expect tab.stored(:local, "rollout") == saved
}

test "the plan gives each number's range before anything is typed" {
  tab = planning()
  for range in ["1% to 99%", "1 to a billion", "0.01 to 50", "1 to 720", "0 to 30"] {
    expect tab.has_text(css(".planning"), range)
  }
}

test "after the last stage, the update goes to everyone" {
  tab = planning()
  for _ in 0..3 { tab.click("Remove stage 2") }
  expect tab.is_disabled("Remove stage 1")
  tab.click("Save the plan")
  record(tab, "Widen to everyone")
  expect advice(tab) == "Complete"
}

fn next_step(tab: BrowserTab) -> List<Text> { tab.texts(css(".board h2, #next-step dt + dd")) }

test "a blackout, its lead-up and the weekend each push the next step back" {
  tab = planning()
  add_blackout(tab, "Vote", "2027-03-03", "2027-03-05")
  expect next_step(tab) == ["Widen", "Today"]
  tab.type("Days to keep clear before each blackout", "2")
  tab.press("enter")
  expect next_step(tab) == ["Hold", "Sat 6 Mar"]
  tab.click("Keep weekends clear")
  expect next_step(tab) == ["Hold", "Mon 8 Mar"]
  tab.click("Remove Vote")
  expect next_step(tab) == ["Widen", "Today"]
}

test "a blackout needs only a first day, can't run backward and is listed once" {
  tab = planning()
  add_blackout(tab, "Vote", "", "2027-03-05")
  expect tab.is_visible("Choose its first day.")
  add_blackout(tab, "Vote", "2027-03-06", "2027-03-05")
  expect tab.is_visible("Its last day can't be before its first.")
  for _ in 0..2 { add_blackout(tab, "", "2027-03-01", "") }
  expect tab.texts(css("#blackouts li small")) == ["Mon 1 Mar 2027"]
  expect next_step(tab) == ["Hold", "Tue 2 Mar"]
}

test "a double click removes just one row, in every list whose rows have a button for that" {
  set_time_limit(120s)
  (section, button, rows) = each(
    ("Plan", "Remove stage 2", ".stages .icon.ghost"),
    ("Steps", "Erase this step", "#steps li"),
    ("Plan", "Remove Day 4", "#blackouts li"),
  )

  tab = planning()
  for day in 3..=5 { add_blackout(tab, "Day {day}", "2027-03-0{day}", "") }
  for move in ["Withdraw the update", "Start at 2%", "Withdraw the update"] { record(tab, move) }
  tab.click(section)

  // Asking for boxes moves the test to a browser with layout, where rows really move.
  before = tab.bounding_boxes(css(rows)).size
  tab.double_click(button)
  expect tab.count(css(rows)) == before - 1
}

test "the log gives a step's evidence, and erasing a step returns to its stage" {
  tab = planning()
  record(tab, "Widen to 10%", at: "2027-03-01 09:00")
  paste(tab, monday_hour(9, against_1_percent("7,0", "7,0", "7,0")))
  tab.click("Remove stage 1")
  tab.click("Save the plan")
  tab.click("Steps")
  expect tab.texts(css("#steps strong, #steps small")) == [
    "Widened to 10% on Mon 1 Mar, 09:00",
    "Failures on the new version in the stage before: card 0 of 400, phone 0 of 800, app 0 of 2,000.",
    "Started at 2% on Mon 1 Mar, 08:00",
  ]

  tab.click("Erase this step")
  expect tab.is_visible("First put the 2% stage back in the plan.")
  tab.click("Undo")
  tab.click("Erase this step")
  expect tab.is_visible("Widen to 10%")
}
