import test_tabs { BrowserTab, css, open_tab }

// A test's clock starts at 11:00 in Tallinn on Monday 1 March 2027. This rollout began at 08:00.
pub fn started() -> BrowserTab {
  tab = open_tab("/")
  tab.click("My rollout")
  tab.click("Start at 2%")
  tab.type("When, in Tallinn time", "2027-03-01 08:00")
  tab.click("Record the step")
  tab
}

pub fn advice(tab: BrowserTab) -> Text { tab.texts(css(".board h2")).join("") }
