import test_tabs { css, open_tab }

with test_tabs

test "the practice rollout holds after a quiet night, and steers round the tax blackout" {
  tab = open_tab("/")
  expect tab.texts(css(".board h2, #reason"))
    == ["Hold", "The new version needs more card, phone and app sign-ins."]
  expect tab.texts(css("#next-step > *")) == [
    "Next step, to 25%",
    "Thu 18 Feb",
    "Fri 12 Feb is too close to the blackout for “Tax returns open”.",
  ]

  for _ in 0..5 {
    tab.click("Skip a day")
    expect tab.texts(css(".board h2, #reason"))
      == ["Hold", "The stage has passed, but today is closed to steps."]
  }

  tab.click("Skip a day")
  expect tab.texts(css(".board h2")) == ["Widen"] and tab.count(css(".lit.widen")) == 1
  expect tab.texts(css("#next-step dd")) == ["Today", "No blackout is in the way."]
}

test "breaking phone sign-ins brings a retreat" {
  tab = open_tab("/")
  tab.click("Break phone sign-ins")
  tab.click("Skip 3 hours")
  expect tab.texts(css(".board h2, #reason"))
    == ["Retreat", "Failures of phone sign-ins have risen by more than you tolerate."]
  expect tab.texts(css("#next-step dd")) == ["No date"]
}
