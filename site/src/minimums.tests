// A stage waits for each method's own minimum of successful sign-ins.
import test_tabs { BrowserTab, css }
import ./page_helpers {
  advice, against_1_percent, badges, expect_all_passed, monday_hour, on_monday, paste, reason,
  started,
}

with test_tabs

fn expect_card_lacks_successes(tab: BrowserTab) {
  expect advice(tab) == "Hold" and badges(tab) == ["Waiting", "Passed", "Passed"]
  expect reason(tab)
    == "The new version needs more card sign-ins. Only successful card sign-ins count toward a minimum."
}

test "cards that are down on both versions make no progress, and are promised none" {
  tab = started(at: on_monday(10))
  paste(tab, monday_hour(10, ["card,old,0,40000", "card,new,0,900"]))
  expect_card_lacks_successes(tab)
  expect tab.texts(css("#method-card .count")) == ["0 of 400 sign-ins"]
  expect tab.attribute(css("#method-card .gauge div"), "style") == "width: 0%;"
  expect tab.attribute(css(".by-card .seen"), "points") == "0,-0 14.29,-0"
  expect tab.texts(css("#arrival dd"))
    == ["Can't tell yet", "At these failure rates, card sign-ins won't pass."]
}

test "a failed sign-in doesn't make up the last of a minimum" {
  successes = each(399, 400)
  tab = started(at: on_monday(10))
  paste(tab, monday_hour(10, ["card,new,{successes},1"]))
  expect tab.texts(css("#method-card .count")) == ["{successes} of 400 sign-ins"]
  if successes == 400 { expect_all_passed(tab) } else { expect_card_lacks_successes(tab) }
}

test "a method that's inside the tolerance still waits for its minimum" {
  tab = started()
  paste(tab, monday_hour(8, against_1_percent("400,0", "799,0", "2000,0")))
  expect badges(tab) == ["Passed", "Waiting", "Passed"]
}
