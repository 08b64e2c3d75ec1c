// Harm in a stage that's only reported once it has been widened.
import test_tabs { BrowserTab }
import ./page_helpers {
  advice, counts, mark, monday_hour, on_monday, paste, reason, record, started, warnings,
}

with test_tabs

fn widened_at_ten() -> BrowserTab {
  tab = started()
  paste(tab, monday_hour(8))
  record(tab, "Widen to 10%", at: on_monday(10))
  tab
}

fn warning(methods: Str) -> Text {
  "Look into {methods} sign-ins. They failed too often in the 2% stage, as its counts now stand."
}

fn passing_hour() -> Text {
  monday_hour(10, ["card,new,4900,100", "phone,new,4900,100", "app,new,14700,300"])
}

test "harm that's reported after a widening is warned of, until that method passes the new stage" {
  is_harmed = each(true, false)
  tab = widened_at_ten()
  paste(tab, monday_hour(9, if is_harmed { ["card,new,0,3000"] } else { [] }))
  expect advice(tab) == "Hold"
  expect counts(tab) == ["0 of 2,500 sign-ins", "0 of 4,000 sign-ins", "0 of 10,000 sign-ins"]
  expect warnings(tab) == if is_harmed { [warning("card")] } else { [] }

  paste(tab, passing_hour())
  expect advice(tab) == "Widen" and warnings(tab) == []
}

// Each but the last would have stopped the widening, had it been known in time.
type Late = retreat | counted_fault | missing_data | set_aside | healthy

test "whatever would have stopped a widening is warned of afterward, until the update is withdrawn" {
  set_time_limit(120s)
  (late, method) = each(
    (Late.retreat, "phone"),
    (Late.counted_fault, "app"),
    (Late.missing_data, "card"),
    (Late.set_aside, "card"),
    (Late.healthy, "card"),
  )
  next = each("10%", "everyone")
  tab = started(on_monday(0))
  if next == "everyone" {
    tab.click("Plan")
    for stage in [4, 3, 2] { tab.click("Remove stage {stage}") }
    for button in ["Save the plan", "Overview"] { tab.click(button) }
  }

  paste(tab, monday_hour(0, ["{method},new,98000,2000"]))
  record(tab, "Widen to {next}", at: on_monday(10))
  if late == :set_aside { mark(tab, "Card", "09:10", "09:20") }
  advised = advice(tab)
  paste(tab, monday_hour(9, match late {
    :retreat => ["{method},new,0,9000"]
    :counted_fault | :set_aside => ["{method},new,20,30"]
    :missing_data => ["{method},new,20,30", "app,new,,"]
    :healthy => []
  }))

  expect advice(tab) == advised
  expect warnings(tab) == if late == :healthy { [] } else { [warning(method)] }
  record(tab, "Withdraw the update", at: on_monday(11))
  expect advice(tab) == "Withdrawn" and warnings(tab) == []
  record(tab, "Start at 2%", at: on_monday(11))
  expect advice(tab) == "Hold" and warnings(tab) == []
}

test "a fault of this stage is warned of before harm in the last, and outlasts erasing the step" {
  tab = started(on_monday(7))
  paste(tab, monday_hour(7))
  record(tab, "Widen to 10%", at: on_monday(9))
  paste(tab, monday_hour(8, ["card,new,0,3000"]) + monday_hour(9, ["phone,new,0,300", "app,old,,"]))
  of_phone = "Look into phone sign-ins. They failed too often in periods that aren't counted, "
    + "for an outage, for missing data or for straddling the stage's start."
  expect advice(tab) == "Hold" and warnings(tab) == [of_phone, warning("card")]

  for button in ["Steps", "Erase this step"] { tab.click(button) }
  expect advice(tab) == "Retreat" and warnings(tab) == [of_phone]
  expect reason(tab) == "Failures of card sign-ins have risen by more than you tolerate."
}

test "marking an outage that explains the late failures ends the warning, until it's undone" {
  tab = started(on_monday(7))
  paste(tab, monday_hour(7))
  record(tab, "Widen to 10%", at: on_monday(9))
  paste(tab, monday_hour(8, ["card,old,1000,9000", "card,new,300,2700", "app,old,,"]))
  expect advice(tab) == "Hold" and warnings(tab) == [warning("card")]
  mark(tab, "Card", "08:00", "09:00")
  expect advice(tab) == "Hold" and warnings(tab) == []
  tab.click("Undo")
  expect advice(tab) == "Hold" and warnings(tab) == [warning("card")]
}
