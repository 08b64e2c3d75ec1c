// What the page tests share: times, reports, things to do, and ways to read the page.
// A test's clock starts at 11:00 in Tallinn on Monday 1 March 2027.
import test_tabs { BrowserTab, css, open_tab }

pub fn on_sunday(hour: Int) -> Text { "2027-02-28 {hour.zero_pad(2)}:00" }

pub fn on_monday(hour: Int) -> Text { "2027-03-01 {hour.zero_pad(2)}:00" }

// A time such as "10:15". A blank one stays blank.
pub fn on_monday_at(time: Str) -> Text {
  if time.is_empty() { "" } else { "2027-03-01 {time}" }
}

// One line of a report, for the hour that begins at `hour` on Monday.
pub fn line(hour: Int, rest: Str) -> Text { "{on_monday(hour)},{on_monday(hour + 1)},{rest}\n" }

const cells: List<Text> = ["card,old", "card,new", "phone,old", "phone,new", "app,old", "app,new"]

// A period's six lines. `changes` are like "card,new,0,900". Any other line has 9,800 / 200 on the
// old version, or 2,940 / 60 on the new.
pub fn report_of(from: Str, to: Str, changes: [Str] = []) -> Text {
  cells
    .map(cell => {
      usual = if cell.ends_with("old") { "{cell},9800,200" } else { "{cell},2940,60" }
      "{from},{to},{changes.first_where(it => it.starts_with(cell)) else usual}\n"
    })
    .join("")
}

pub fn monday_hour(hour: Int, changes: [Str] = []) -> Text {
  report_of(on_monday(hour), on_monday(hour + 1), changes)
}

// Changes that give the new version these counts, while 1% of 49,000 sign-ins fail on the old.
pub fn against_1_percent(card: Str, phone: Str, app: Str) -> List<Text> {
  [("card", card), ("phone", phone), ("app", app)].flat_map(((method, new)) => [
    "{method},old,48510,490",
    "{method},new,{new}",
  ])
}

// A report with no line that has this word in it.
pub fn without(report: Str, word: Str) -> Text {
  report.lines().filter(it => not it.contains(word)).map(it => "{it}\n").join("")
}

// Two hours from 09:00, of which the second has no line for new card.
pub fn short_report() -> Text { monday_hour(9) + without(monday_hour(10), "card,new") }

pub fn my_rollout(browser: Str? = none) -> BrowserTab {
  tab = if browser is some(name) { open_tab("/", browser: name) } else { open_tab("/") }
  tab.click("My rollout")
  tab
}

pub fn started(at: Str = "2027-03-01 08:00") -> BrowserTab {
  tab = my_rollout()
  record(tab, "Start at 2%", at: at)
  tab
}

// Records a step such as "Widen to 10%". With no time, it keeps the one that the dialog offers.
pub fn record(tab: BrowserTab, step: Str, at: Str? = none) {
  tab.click(step)
  _ = submit_step(tab, at: at)
}

// Submits a step's dialog that's already open, and gives its refusal, if there is one.
pub fn submit_step(tab: BrowserTab, at: Str? = none) -> List<Text> {
  if at is some(time) { tab.type("When, in Tallinn time", time) }
  tab.click("Record the step")
  tab.texts(css("dialog .alert"))
}

pub const zeros_checkbox = "This report leaves out lines with no sign-ins"

// Puts a report in the paste dialog. Unless it's to be `ticked`, the checkbox is left as it was.
pub fn offer(tab: BrowserTab, report: Str, ticked: Bool = false) {
  tab.click("Paste counts")
  tab.paste("Report", report)
  if ticked and not tab.is_checked(zeros_checkbox) { tab.click(zeros_checkbox) }
}

pub fn paste(tab: BrowserTab, report: Str, ticked: Bool = false) {
  offer(tab, report, ticked: ticked)
  tab.click("Add the counts")
}

// Looks at the checkbox in one of the rollouts, and may click it before canceling.
pub fn is_ticked_in(tab: BrowserTab, rollout: Str, then_click: Bool = false) -> Bool {
  for button in [rollout, "Paste counts"] { tab.click(button) }
  is_ticked = tab.is_checked(zeros_checkbox)
  if then_click { tab.click(zeros_checkbox) }
  tab.click("Cancel")
  is_ticked
}

// Changes one of the plan's fields, and saves the plan.
pub fn save_plan(tab: BrowserTab, field: Str, text: Str) {
  tab.click("Plan")
  tab.type(field, text)
  tab.click("Save the plan")
}

pub fn add_blackout(tab: BrowserTab, name: Str, first: Str, last: Str) {
  tab.click("Plan")
  tab.type("Reason", name)
  tab.type("First day", first)
  tab.type("Last day, if later", last)
  tab.click("Add a blackout")
}

// Marks an outage on Monday, for methods such as "Card Phone".
pub fn mark(tab: BrowserTab, methods: Str, from: Str, to: Str, reason: Str = "Provider down") {
  tab.click("Outages")
  for method in methods.split(' ') {
    if not method.is_empty() { tab.click(method) }
  }

  tab.type("Reason", reason)
  tab.type("Start, in Tallinn time", on_monday_at(from))
  tab.type("End, or blank if it's still going on", on_monday_at(to))
  tab.click("Save the outage")
}

pub fn end_outage(tab: BrowserTab, time: Str) {
  tab.click("End Provider down")
  tab.type("When it ended, in Tallinn time", on_monday_at(time))
  tab.click("End the outage")
}

// Downloads the rollout, and gives the file's text.
pub fn download(tab: BrowserTab) -> Text {
  for button in ["File", "Download this rollout"] { tab.click(button) }
  tab.downloads().last()?.text() else panic("a file was downloaded")
}

// Chooses a file in a colleague's browser, which then asks about it or refuses it.
pub fn opened_elsewhere(text: Str) -> BrowserTab {
  tab = my_rollout(browser: "colleague")
  tab.click("File")
  tab.add_file("rollout.json", "application/json", text.bytes)
  tab.type("Open a downloaded rollout", "rollout.json")
  tab
}

pub fn advice(tab: BrowserTab) -> Text { tab.texts(css(".board h2")).join("") }

pub fn reason(tab: BrowserTab) -> Text { tab.texts(css("#reason")).join("") }

pub fn warnings(tab: BrowserTab) -> List<Text> { tab.texts(css(".board .alert")) }

pub fn warns_of(tab: BrowserTab, methods: Str) -> Bool {
  tab.has_text(css(".board"), "Look into {methods} sign-ins.")
}

// The cards are under Overview, and come in the order card, phone, app.
fn on_cards(tab: BrowserTab, part: Str) -> List<Text> {
  tab.click("Overview")
  ["card", "phone", "app"].flat_map(it => tab.texts(css("#method-{it} {part}")))
}

pub fn badges(tab: BrowserTab) -> List<Text> { on_cards(tab, ".badge") }

pub fn counts(tab: BrowserTab) -> List<Text> { on_cards(tab, ".count") }

// What `counts` gives for these successes, in the first stage of the plan that the page comes with.
pub fn in_first_stage(card: Str, phone: Str, app: Str) -> List<Text> {
  ["{card} of 400 sign-ins", "{phone} of 800 sign-ins", "{app} of 2,000 sign-ins"]
}

pub fn expect_all_passed(tab: BrowserTab) {
  expect advice(tab) == "Widen" and badges(tab) == ["Passed", "Passed", "Passed"]
  expect reason(tab) == "Every method has reached its minimum, with failures inside your tolerance."
}

// The times of the periods that are listed, the latest first.
pub fn periods(tab: BrowserTab) -> List<Text> {
  tab.click("Periods")
  tab.texts(css("tbody tr > :nth-child(2)"))
}

// What the paste dialog says that a report would do.
pub fn effect(tab: BrowserTab) -> List<Text> { tab.texts(css("#effect li")) }
