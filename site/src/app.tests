import test_tabs { css, open_tab }

with test_tabs

test "the practice rollout holds after a quiet night, and steers round the tax blackout" {
  tab = open_tab("/")
  expect tab.texts(css(".board h2, #reason"))
    == ["Hold", "The new version needs more card, phone and app sign-ins."]
  expect tab.texts(css("#next-step > *")) == [
    "Next step, to 25%",
    "Thu 18 Feb",
    "Fri 12 Feb is too close to the blackout for “Tax returns open”.",
  ]

  for _ in 0..5 {
    tab.click("Skip a day")
    expect tab.texts(css(".board h2, #reason"))
      == ["Hold", "The stage has passed, but today is closed to steps."]
  }

  tab.click("Skip a day")
  expect tab.texts(css(".board h2")) == ["Widen"] and tab.count(css(".lit.widen")) == 1
  expect tab.texts(css("#next-step dd")) == ["Today", "No blackout is in the way."]
}

test "breaking phone sign-ins brings a retreat" {
  tab = open_tab("/")
  tab.click("Break phone sign-ins")
  tab.click("Skip 3 hours")
  expect tab.texts(css(".board h2, #reason"))
    == ["Retreat", "Failures of phone sign-ins have risen by more than you tolerate."]
  expect tab.texts(css("#next-step dd")) == ["No date"]
}

test "widening is only offered once it's advised, and begins the wait again" {
  tab = open_tab("/")
  for _ in 0..6 {
    expect not tab.is_visible("Widen to 25%")
    tab.click("Skip a day")
  }

  tab.click("Widen to 25%")
  tab.click("Record the step")
  expect tab.texts(css("#track .behind")) == ["2%", "10%"]
  expect tab.texts(css("#track [aria-current], .board h2")) == ["25% of users, now", "Hold"]
}

test "a step's time is checked, and the dialog says what's wrong with it" {
  tab = open_tab("/")
  for _ in 0..6 { tab.click("Skip a day") }
  tab.click("Widen to 25%")
  for (time, problem) in [
    ("soon", "“soon” isn't a time like 2027-01-11 14:00."),
    ("2027-02-18 09:01", "That time hasn't come yet. Record a step once you've taken it."),
    ("2027-02-17 23:59", "That day is blacked out for “Tax returns open”."),
    ("2027-02-11 23:00", "The stage hadn't passed by then."),
    ("2027-02-11 21:00", "That's before the last step."),
  ] {
    tab.type("When, in Tallinn time", time)
    tab.click("Record the step")
    expect tab.texts(css("dialog .alert")) == [problem]
  }

  tab.click("Cancel")
  expect tab.texts(css("#track [aria-current]")) == ["10% of users, now"]
}

test "an update can be withdrawn on a closed day, but not started again on one" {
  tab = open_tab("/")
  tab.click("Withdraw the update")
  tab.click("Record the step")
  expect tab.texts(css(".board h2, #next-step dt + dd")) == ["Withdrawn", "Thu 18 Feb"]
  tab.click("Start at 2%")
  tab.click("Record the step")
  expect tab.is_visible("That day is too close to the blackout for “Tax returns open”.")
}
