// Each period's failures are held against that period's own old rate.
import test_tabs { css }
import ./page_helpers {
  advice, badges, expect_all_passed, monday_hour, on_monday, paste, reason, started,
}

with test_tabs

// Ten failures are expected in 1,000 attempts, and the tolerance allows 15 more.
test "an outage on the old version alone doesn't pass an update that fails more" {
  failures = each(80, 26, 25, 24)
  tab = started(at: on_monday(9))
  paste(
    tab,
    monday_hour(9, ["card,old,0,5000", "card,new,0,0"])
      + monday_hour(10, ["card,old,9900,100", "card,new,{1000 - failures},{failures}"]),
  )

  if failures <= 25 {
    expect_all_passed(tab)
  } else {
    expect advice(tab) == "Hold" and badges(tab) == ["Unclear", "Passed", "Passed"]
    expect reason(tab) == "Compared like with like, card failures are over your tolerance."
    expect tab.texts(css("#method-card .outlook, #next-step dd"))
      == ["No date", "Like with like, period by period, its failures are over your tolerance."]
  }
}
