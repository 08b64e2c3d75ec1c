// What has been typed stays until it's saved or discarded.
import test_tabs { BrowserTab, open_tab }
import ./page_helpers { line, paste, save_plan, started }

with test_tabs

test "Escape doesn't lose a report that's being typed" {
  tab = started()
  tab.click("Paste counts")
  tab.type("Report", line(8, "card,new,48,1"))
  tab.press("escape")
  tab.click("Paste counts")
  expect tab.value("Report") == line(8, "card,new,48,1")
}

test "a look at Practice doesn't lose a plan that's being typed" {
  tab = started()
  tab.click("Plan")
  tab.type("Stage 1 card", "999")
  tab.click("Practice")
  expect tab.value("Stage 1 card") == "400"
  tab.click("My rollout")
  expect tab.value("Stage 1 card") == "999"
}

table Entry | opener: Str    | field: Str           | text: Str {
  report    | "Paste counts" | "Report"             | "from,to"
  name      | "Plan"         | "Name of the update" | "4.3"
  minimum   | "Plan"         | "Stage 2 app"        | "999"
  reason    | "Plan"         | "Reason"             | "Vote"
  day       | "Plan"         | "First day"          | "2027-03-07"
  outage    | "Outages"      | "Reason"             | "Down"
}

fn half_typed(entry: Entry) -> BrowserTab {
  tab = started()
  save_plan(tab, "Stage 1 card", "401")
  tab.click(entry.opener)
  tab.type(entry.field, entry.text)
  tab
}

type Interruption = section | practice | undo | other_tab

test "no interruption loses what's typed in any form" {
  entry = each(Entry.all)
  tab = half_typed(entry)
  tab.press("escape")
  match each(Interruption.all) {
    :section => tab.click("Periods")
    :practice => for button in ["Practice", "My rollout"] { tab.click(button) }
    :undo => tab.click("Undo")
    :other_tab => save_plan(open_tab("/"), "Stage 1 card", "402")
  }

  tab.click(entry.opener)
  expect tab.value(entry.field) == entry.text
}

test "the browser asks before a reload loses what's typed in any form" {
  tab = half_typed(each(Entry.all))
  tab.reload()
  expect tab.browser_messages() == ["Leave site?"]
}

test "it doesn't ask about what has been saved, canceled or typed in Practice" {
  tab = half_typed(:day)
  tab.click("Add a blackout")
  paste(tab, line(8, "card,new,48,1"))
  for button in ["Paste counts", "Use a blank template", "Cancel", "Practice"] { tab.click(button) }
  tab.type("Stage 1 card", "999")
  tab.reload()
  expect tab.browser_messages() == []
}

test "Practice's made-up report doesn't follow the operator into their own rollout" {
  tab = open_tab("/")
  for button in ["Paste counts", "Use the last two hours"] { tab.click(button) }
  tab.press("escape")
  for button in ["My rollout", "Paste counts"] { tab.click(button) }
  expect tab.value("Report") == ""
}

test "a form follows another tab's plan, or warns that its own changes would replace it" {
  warning = "The saved plan has changed since you began. Saving this one will replace it."
  tab = started()
  other = open_tab("/")
  tab.click("Plan")
  save_plan(other, "Stage 1 card", "402")
  tab.type("Stage 2 app", "999")
  expect tab.value("Stage 1 card") == "402" and not tab.is_visible(warning)
  save_plan(other, "Stage 1 card", "403")
  expect tab.value("Stage 1 card") == "402" and tab.is_visible(warning)
  tab.click("Discard changes")
  expect tab.value("Stage 1 card") == "403" and not tab.is_visible(warning)
}
