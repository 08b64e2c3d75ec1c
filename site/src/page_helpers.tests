import test_tabs { BrowserTab, css, open_tab }

// A test's clock starts at 11:00 in Tallinn on Monday 1 March 2027. This rollout began at 08:00.
pub fn started() -> BrowserTab {
  tab = open_tab("/")
  tab.click("My rollout")
  tab.click("Start at 2%")
  tab.type("When, in Tallinn time", "2027-03-01 08:00")
  tab.click("Record the step")
  tab
}

pub fn advice(tab: BrowserTab) -> Text { tab.texts(css(".board h2")).join("") }

// One line of a report, for the hour that begins at `hour` on 1 March.
pub fn line(hour: Int, rest: Str) -> Text {
  "2027-03-01 {hour.zero_pad(2)}:00,2027-03-01 {(hour + 1).zero_pad(2)}:00,{rest}\n"
}

// An hour's report with these counts on the new version. On the old, 1% of 49,000 sign-ins fail.
pub fn hour_of(hour: Int, card: Str, phone: Str, app: Str) -> Text {
  [("card", card), ("phone", phone), ("app", app)]
    .map(
      ((method, counts)) => line(hour, "{method},old,48510,490")
        + line(hour, "{method},new,{counts}")
    )
    .join("")
}

pub fn paste(tab: BrowserTab, report: Str) {
  tab.click("Paste counts")
  tab.paste("Report", report)
  tab.click("Add the counts")
}
