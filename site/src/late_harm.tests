// Harm in a stage that's only reported once it has been widened.
import test_tabs { BrowserTab, css }
import ./page_helpers { advice, monday_hour, on_monday, paste, started, successes }

with test_tabs

fn record(tab: BrowserTab, step: Str, hour: Int) {
  tab.click(step)
  tab.type("When, in Tallinn time", on_monday(hour))
  tab.click("Record the step")
}

fn widened_at_ten() -> BrowserTab {
  tab = started()
  paste(tab, monday_hour(8))
  record(tab, "Widen to 10%", 10)
  tab
}

fn warnings(tab: BrowserTab) -> List<Text> { tab.texts(css(".board .alert")) }

fn warning(methods: Str) -> Text {
  "Look into {methods} sign-ins. As its periods now stand, they failed too often in the 2% stage."
}

fn passing_hour() -> Text {
  monday_hour(10, ["card,new,4900,100", "phone,new,4900,100", "app,new,14700,300"])
}

test "harm that's reported after a widening is warned of, until that method passes the new stage" {
  is_harmed = each(true, false)
  tab = widened_at_ten()
  paste(tab, monday_hour(9, if is_harmed { ["card,new,0,3000"] } else { [] }))
  expect advice(tab) == "Hold" and successes(tab) == ["0", "0", "0"]
  expect warnings(tab) == if is_harmed { [warning("card")] } else { [] }

  paste(tab, passing_hour())
  expect advice(tab) == "Widen" and warnings(tab) == []
}
