import test_tabs { BrowserTab, css, open_tab }

// A test's clock starts at 11:00 in Tallinn on Monday 1 March 2027.
pub fn started(at: Str = "2027-03-01 08:00") -> BrowserTab {
  tab = open_tab("/")
  tab.click("My rollout")
  tab.click("Start at 2%")
  tab.type("When, in Tallinn time", at)
  tab.click("Record the step")
  tab
}

pub fn advice(tab: BrowserTab) -> Text { tab.texts(css(".board h2")).join("") }

pub fn reason(tab: BrowserTab) -> Text { tab.texts(css("#reason")).join("") }

pub fn warnings(tab: BrowserTab) -> List<Text> { tab.texts(css(".board .alert")) }

pub fn warns_of(tab: BrowserTab, methods: Str) -> Bool {
  tab.has_text(css(".board"), "Look into {methods} sign-ins.")
}

// The cards are under Overview, and come in the order card, phone, app.
fn on_cards(tab: BrowserTab, part: Str) -> List<Text> {
  tab.click("Overview")
  ["card", "phone", "app"].flat_map(it => tab.texts(css("#method-{it} {part}")))
}

pub fn badges(tab: BrowserTab) -> List<Text> { on_cards(tab, ".badge") }

pub fn counts(tab: BrowserTab) -> List<Text> { on_cards(tab, ".count") }

// What `counts` gives for these successes, in the first stage of the plan that the page comes with.
pub fn in_first_stage(card: Str, phone: Str, app: Str) -> List<Text> {
  ["{card} of 400 sign-ins", "{phone} of 800 sign-ins", "{app} of 2,000 sign-ins"]
}

pub fn expect_all_passed(tab: BrowserTab) {
  expect advice(tab) == "Widen" and badges(tab) == ["Passed", "Passed", "Passed"]
  expect reason(tab) == "Every method has reached its minimum, with failures inside your tolerance."
}

// The times of the periods that are listed, the latest first.
pub fn periods(tab: BrowserTab) -> List<Text> {
  tab.click("Periods")
  tab.texts(css("tbody tr > :nth-child(2)"))
}

// What the paste dialog says that a report would do.
pub fn effect(tab: BrowserTab) -> List<Text> { tab.texts(css("#effect li")) }

// One line of a report, for the hour that begins at `hour` on 1 March.
pub fn line(hour: Int, rest: Str) -> Text {
  "2027-03-01 {hour.zero_pad(2)}:00,2027-03-01 {(hour + 1).zero_pad(2)}:00,{rest}\n"
}

pub fn paste(tab: BrowserTab, report: Str) {
  tab.click("Paste counts")
  tab.paste("Report", report)
  tab.click("Add the counts")
}

const cells: List<Text> = ["card,old", "card,new", "phone,old", "phone,new", "app,old", "app,new"]

// A period's six lines. `changes` are like "card,new,0,900". Any other line has 9,800 / 200 on the
// old version, or 2,940 / 60 on the new.
pub fn report_of(from: Str, to: Str, changes: [Str] = []) -> Text {
  cells
    .map(cell => {
      usual = if cell.ends_with("old") { "{cell},9800,200" } else { "{cell},2940,60" }
      "{from},{to},{changes.first_where(it => it.starts_with(cell)) else usual}\n"
    })
    .join("")
}

pub fn on_sunday(hour: Int) -> Text { "2027-02-28 {hour.zero_pad(2)}:00" }

pub fn on_monday(hour: Int) -> Text { "2027-03-01 {hour.zero_pad(2)}:00" }

pub fn monday_hour(hour: Int, changes: [Str] = []) -> Text {
  report_of(on_monday(hour), on_monday(hour + 1), changes)
}

// Changes that give the new version these counts, while 1% of 49,000 sign-ins fail on the old.
pub fn against_1_percent(card: Str, phone: Str, app: Str) -> List<Text> {
  [("card", card), ("phone", phone), ("app", app)].flat_map(((method, new)) => [
    "{method},old,48510,490",
    "{method},new,{new}",
  ])
}

fn on_monday_at(time: Str) -> Text {
  if time.is_empty() { "" } else { "2027-03-01 {time}" }
}

// Marks an outage on 1 March, for methods such as "Card Phone".
pub fn mark(tab: BrowserTab, methods: Str, from: Str, to: Str, reason: Str = "Provider down") {
  tab.click("Outages")
  for method in methods.split(' ') {
    if not method.is_empty() { tab.click(method) }
  }

  tab.type("Reason", reason)
  tab.type("Start, in Tallinn time", on_monday_at(from))
  tab.type("End, or blank if it's still going on", on_monday_at(to))
  tab.click("Save the outage")
}

pub fn end_outage(tab: BrowserTab, time: Str) {
  tab.click("End Provider down")
  tab.type("When it ended, in Tallinn time", on_monday_at(time))
  tab.click("End the outage")
}
