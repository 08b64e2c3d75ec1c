// What has been typed stays until it's saved or discarded.
import test_tabs { BrowserTab, css, open_tab }
import ./page_helpers { line, started }

with test_tabs

test "Escape doesn't lose a report that's being typed" {
  tab = started()
  tab.click("Paste counts")
  tab.type("Report", line(8, "card,new,48,1"))
  tab.press("escape")
  tab.click("Paste counts")
  expect tab.value("Report") == line(8, "card,new,48,1")
}

test "a look at Practice doesn't lose a plan that's being typed" {
  tab = started()
  tab.click("Plan")
  tab.type("Stage 1 card", "999")
  tab.click("Practice")
  expect tab.value("Stage 1 card") == "400"
  tab.click("My rollout")
  expect tab.value("Stage 1 card") == "999"
}
