import test_tabs { BrowserTab, css, open_tab }

// A test's clock starts at 11:00 in Tallinn on Monday 1 March 2027.
pub fn started(at: Str = "2027-03-01 08:00") -> BrowserTab {
  tab = open_tab("/")
  tab.click("My rollout")
  tab.click("Start at 2%")
  tab.type("When, in Tallinn time", at)
  tab.click("Record the step")
  tab
}

pub fn advice(tab: BrowserTab) -> Text { tab.texts(css(".board h2")).join("") }

// The successes that the cards show, for card, phone and app.
pub fn successes(tab: BrowserTab) -> List<Text> { tab.texts(css("article .count strong")) }

// One line of a report, for the hour that begins at `hour` on 1 March.
pub fn line(hour: Int, rest: Str) -> Text {
  "2027-03-01 {hour.zero_pad(2)}:00,2027-03-01 {(hour + 1).zero_pad(2)}:00,{rest}\n"
}

pub fn paste(tab: BrowserTab, report: Str) {
  tab.click("Paste counts")
  tab.paste("Report", report)
  tab.click("Add the counts")
}

const cells: List<Text> = ["card,old", "card,new", "phone,old", "phone,new", "app,old", "app,new"]

// A period's six lines. `changes` are like "card,new,0,900". Any other line has 9,800 / 200 on the
// old version, or 2,940 / 60 on the new.
pub fn report_of(from: Str, to: Str, changes: [Str] = []) -> Text {
  cells
    .map(cell => {
      usual = if cell.ends_with("old") { "{cell},9800,200" } else { "{cell},2940,60" }
      "{from},{to},{changes.first_where(it => it.starts_with(cell)) else usual}\n"
    })
    .join("")
}

pub fn on_sunday(hour: Int) -> Text { "2027-02-28 {hour.zero_pad(2)}:00" }

pub fn on_monday(hour: Int) -> Text { "2027-03-01 {hour.zero_pad(2)}:00" }

pub fn monday_hour(hour: Int, changes: [Str] = []) -> Text {
  report_of(on_monday(hour), on_monday(hour + 1), changes)
}

// Changes that give the new version these counts, while 1% of 49,000 sign-ins fail on the old.
pub fn against_1_percent(card: Str, phone: Str, app: Str) -> List<Text> {
  [("card", card), ("phone", phone), ("app", app)].flat_map(((method, counts)) => [
    "{method},old,48510,490",
    "{method},new,{counts}",
  ])
}

fn on_monday_at(time: Str) -> Text {
  if time.is_empty() { "" } else { "2027-03-01 {time}" }
}

// Marks an outage on 1 March, for methods such as "Card Phone".
pub fn mark(tab: BrowserTab, methods: Str, from: Str, to: Str, reason: Str = "Provider down") {
  tab.click("Outages")
  for method in methods.split(' ') {
    if not method.is_empty() { tab.click(method) }
  }

  tab.type("Reason", reason)
  tab.type("Start, in Tallinn time", on_monday_at(from))
  tab.type("End, or blank if it's still going on", on_monday_at(to))
  tab.click("Save the outage")
}

pub fn end_outage(tab: BrowserTab, time: Str) {
  tab.click("End Provider down")
  tab.type("When it ended, in Tallinn time", on_monday_at(time))
  tab.click("End the outage")
}
