// Recording a step, even when the board's advice changes while its dialog is open.
import clock { FakeClock }
import test_tabs { BrowserTab, css, open_tab, wait }
import ./page_helpers {
  add_blackout, advice, against_1_percent, monday_hour, paste, record, started, submit_step,
}
import ./rules/tallinn

with test_tabs

// The first stage has passed, on enough sign-ins that one bad hour doesn't show in its totals.
// It's 13:00, unless the test waits longer.
fn about_to_widen(after: Duration = 2h) -> BrowserTab {
  // Hours pass cheaply in a blank tab, where no forecast follows the clock.
  _ = test_tabs.open_blank_tab()
  wait(after)
  tab = started()
  paste(tab, monday_hour(8, against_1_percent("90000,0", "90000,0", "90000,0")))
  paste(
    tab,
    [9, 10, 11].map(hour => monday_hour(hour, against_1_percent("10,0", "10,0", "10,0"))).join(""),
  )
  tab.click("Widen to 10%")
  tab
}

fn expect_refusal(tab: BrowserTab, problem: Str) {
  saved = tab.stored(:local, "rollout")
  expect submit_step(tab) == [problem]
  expect tab.stored(:local, "rollout") == saved
}

test "a widening is refused once another tab's paste makes a method worsening" {
  tab = about_to_widen()
  paste(open_tab("/"), monday_hour(12, against_1_percent("10,0", "50,50", "10,0")))
  expect advice(tab) == "Hold"
  expect_refusal(tab, "Hold for now. Too many phone sign-ins failed within a few hours.")
  expect tab.texts(css("#track [aria-current]")) == ["2% of users, now"]
}

test "a widening is refused once another tab's paste makes a method unclear or failing" {
  (phone, expected) = each(("0,2300", "Hold"), ("0,9000", "Retreat"))
  tab = about_to_widen()
  paste(open_tab("/"), monday_hour(12, against_1_percent("10,0", phone, "10,0")))
  expect advice(tab) == expected
  expect_refusal(tab, "The stage hadn't passed by then.")
}

test "a widening is still recorded after another tab pastes a healthy hour" {
  tab = about_to_widen()
  paste(open_tab("/"), monday_hour(12, against_1_percent("10,0", "100,0", "10,0")))
  _ = submit_step(tab)
  expect tab.texts(css("#track [aria-current]")) == ["10% of users, now"]
}

fn black_out(day: Str) {
  other = open_tab("/")
  add_blackout(other, "", day, "")
  other.close()
}

test "a widening is refused if its dialog is left open into a blackout" {
  tab = about_to_widen(after: 12h + 59m)
  black_out("2027-03-02")
  wait(2m)
  expect tab.is_visible("It's Tue 2 Mar, 00:01 in Tallinn.") and advice(tab) == "Hold"
  expect_refusal(tab, "Hold for now. Today is blacked out for “Freeze”.")
}

// The page reads the clock every 20 seconds, so its next reading here would be at 00:00:15.
test "a widening is refused in the first seconds of a blackout, before the board has noticed" {
  tab = about_to_widen(after: 12h + 59m + 55s)
  black_out("2027-03-02")
  wait(10s)
  expect advice(tab) == "Widen"
  expect_refusal(tab, "Hold for now. Today is blacked out for “Freeze”.")
}

test "two tabs that record the same widening go forward one stage" {
  tab = about_to_widen()
  other = open_tab("/")
  record(other, "Widen to 10%")
  expect_refusal(tab, "The stage hadn't passed by then.")
  expect tab.texts(css("#track [aria-current]")) == ["10% of users, now"]
}

test "two tabs that record the same retreat, or the same start, record it once" {
  tabs = [started(), open_tab("/")]
  for (move, problem) in [
    ("Withdraw the update", "Nobody has the update."),
    ("Start at 2%", "The rollout has already started."),
  ] {
    for tab in tabs { tab.click(move) }
    _ = submit_step(tabs[0])
    expect_refusal(tabs[1], problem)
    tabs[1].click("Cancel")
  }
}

type Meanwhile = nothing | blackout | fault | same_step

test "a dialog says to make a change exactly when it would then record it" {
  move = each("Start at 2%", "Widen to 10%", "Withdraw the update")
  tab = about_to_widen()
  tab.click("Cancel")
  if move == "Start at 2%" { record(tab, "Withdraw the update") }
  tab.click(move)
  other = open_tab("/")
  match each(Meanwhile.all) {
    :nothing => {}
    :blackout => black_out("2027-03-01")
    :fault => paste(other, monday_hour(12, against_1_percent("10,0", "50,50", "10,0")))
    :same_step => record(other, move)
  }

  is_asked_for = tab.has_text(css("dialog"), "Make the change")
  saved = tab.stored(:local, "rollout")
  _ = submit_step(tab)
  expect is_asked_for == (tab.stored(:local, "rollout") != saved)
}

test "a step's time is checked, and the dialog says what's wrong with it" {
  tab = open_tab("/")
  for _ in 0..6 { tab.click("Skip a day") }
  tab.click("Widen to 25%")
  for (time, problem) in [
    ("soon", "“soon” isn't a time like 2027-01-11 14:00."),
    ("2027-02-18 09:01", "That time hasn't come yet. Record a step once you've taken it."),
    ("2027-02-17 23:59", "That day is blacked out for “Tax returns open”."),
    ("2027-02-11 23:00", "The stage hadn't passed by then."),
    ("2027-02-11 21:00", "That's before the last step."),
  ] {
    expect submit_step(tab, at: time) == [problem]
  }

  tab.click("Cancel")
  expect tab.texts(css("#track [aria-current]")) == ["10% of users, now"]
}

test "an update can be withdrawn on a closed day, but not started again on one" {
  tab = open_tab("/")
  record(tab, "Withdraw the update")
  expect tab.texts(css(".board h2, #next-step dt + dd")) == ["Withdrawn", "Thu 18 Feb"]
  record(tab, "Start at 2%")
  expect tab.is_visible("That day is too close to the blackout for “Tax returns open”.")
}

test "on a closed day, the page doesn't tell the operator to start" {
  tab = open_tab("/")
  record(tab, "Withdraw the update")
  tab.click("Start at 2%")
  expect not tab.has_text(css("dialog"), "Make the change")
  expect tab.count(css(".board .urged")) == 0
}

test "an update can be withdrawn in the hour that comes twice" {
  half_past_three = tallinn.parse("2027-10-31 03:30{each("+03:00", "+02:00")}")
  var that_night = FakeClock { ms: half_past_three.ms() }
  with Clock = edit that_night {
    tab = started()
    record(tab, "Withdraw the update")
    expect advice(tab) == "Withdrawn"
  }
}
