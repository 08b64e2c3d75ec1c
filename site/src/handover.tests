import test_tabs { BrowserTab, css, open_tab }
import ./page_helpers { advice, against_1_percent, line, mark, monday_hour, paste, started }

with test_tabs

fn downloaded() -> Text {
  tab = started()
  paste(
    tab,
    monday_hour(8, against_1_percent("100,0", "1,0", "1,0"))
      + monday_hour(9, against_1_percent("23,0", "1,0", "1,0")),
  )
  tab.click("File")
  tab.click("Download this rollout")
  expect tab.downloads()[0].name == "rollout-2027-03-01.json"
  tab.downloads()[0].text()
}

fn opened_elsewhere(text: Str) -> BrowserTab {
  tab = open_tab("/", browser: "colleague")
  tab.click("My rollout")
  tab.click("File")
  tab.add_file("rollout.json", "application/json", text.bytes)
  tab.type("Open a downloaded rollout", "rollout.json")
  tab
}

test "a colleague carries on from a downloaded rollout" {
  tab = opened_elsewhere(downloaded())
  tab.click("Replace")
  tab.reload()
  expect tab.texts(css("#method-card .count")) == ["123 of 400 sign-ins"]
}

test "a file is refused if its periods overlap, or its running stage isn't planned" {
  (sound, damaged) =
    each((`"from":"2027-03-01T07`, `"from":"2027-03-01T06`), (`"share":2,`, `"share":3,`))
  tab = opened_elsewhere(downloaded().replace(sound, damaged))
  expect tab.is_visible("That file isn't a rollout, or it has been damaged.")
}

test "a file is refused if a slip in a year has made a period far too long" {
  tab = opened_elsewhere(downloaded().replace(`"from":"2027-03-01T06`, `"from":"2026-03-01T06`))
  expect tab.is_visible("That file isn't a rollout, or it has been damaged.")
}

// The limits fall between the first two starts, and between the two ends.
test "a file may have just those periods that could be pasted" {
  from = each(
    "2027-02-22T07:00",
    "2027-02-22T06:59",
    "2027-03-01T07:00",
    "2027-03-01T08:00",
    "0027-03-01T07:00",
  ) + ":00.000Z"
  to = each("2027-03-01T08:00", "2027-03-01T10:00") + ":00.000Z"
  tab = started()
  paste(tab, line(3, "card,new,1,0"))
  saved = tab.stored(:local, "rollout") else panic("a paste is saved")
  file = saved.replace("2027-03-01T01:00:00.000Z", from).replace("2027-03-01T02:00:00.000Z", to)

  for button in ["Undo", "Paste counts"] { tab.click(button) }
  tab.paste("Report", "{from},{to},card,new,1,0")
  expect opened_elsewhere(file).is_visible("Replace") == tab.is_enabled("Add the counts")
}

test "a file from the future is refused" {
  (past, future) = each(
    ("2027", "2028"),
    (`"at":"2027`, `"at":"2028`),
    (`"to":"2027-03-01T08`, `"to":"2027-03-01T10`),
  )

  tab = opened_elsewhere(downloaded().replace(past, future))
  expect tab.is_visible("That rollout has times in the future. Check this computer's clock.")
}

test "a rollout is neither replaced nor cleared if the operator cancels" {
  tab = opened_elsewhere(downloaded())
  tab.click("Cancel")
  expect advice(tab) == "Not started"

  first = open_tab("/")
  for button in ["File", "Begin the next rollout", "Cancel"] { first.click(button) }
  expect first.texts(css("#method-card .count")) == ["123 of 400 sign-ins"]
}

test "the next rollout keeps the plan, and none of the evidence" {
  tab = started()
  paste(tab, monday_hour(8, against_1_percent("400,0", "800,0", "2000,0")))
  tab.click("Plan")
  tab.type("Stage 1 card", "300")
  tab.click("Save the plan")
  for button in ["Overview", "File", "Begin the next rollout", "Clear and begin", "Start at 2%"] {
    tab.click(button)
  }

  tab.type("When, in Tallinn time", "2027-03-01 08:00")
  tab.click("Record the step")
  expect tab.texts(css("#method-card .count")) == ["0 of 300 sign-ins"]
}

test "a file is refused if it has an outage that couldn't have been marked" {
  damaged = "That file isn't a rollout, or it has been damaged."
  early = "That rollout has times in the future. Check this computer's clock."
  (sound, edited, problem) = each(
    (`["card"]`, "[]", damaged),
    ("Provider down", " ", damaged),
    ("T07:40", "T07:20", damaged),
    ("T07:40", "T09:40", early),
    (`T07:20:00.000Z","to":"2027-03-01T07:40`, "T09:20", early),
  )

  tab = started()
  mark(tab, "Card", "09:20", "09:40")
  saved = tab.stored(:local, "rollout") else panic("an outage is saved")
  expect opened_elsewhere(saved.replace(sound, edited)).is_visible(problem)
}
