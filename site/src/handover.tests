import test_tabs { css, open_tab }
import ./page_helpers {
  advice, against_1_percent, download, line, mark, monday_hour, offer, on_monday, opened_elsewhere,
  paste, record, save_plan, started,
}

with test_tabs

fn downloaded() -> Text {
  tab = started()
  paste(
    tab,
    monday_hour(8, against_1_percent("100,0", "1,0", "1,0"))
      + monday_hour(9, against_1_percent("23,0", "1,0", "1,0")),
  )
  file = download(tab)
  expect tab.downloads()[0].name == "rollout-2027-03-01.json"
  file
}

test "a colleague carries on from a downloaded rollout" {
  tab = opened_elsewhere(downloaded())
  tab.click("Replace")
  tab.reload()
  expect tab.texts(css("#method-card .count")) == ["123 of 400 sign-ins"]
}

test "a file is refused if its periods overlap, or its running stage isn't planned" {
  (sound, damaged) =
    each((`"from":"2027-03-01T07`, `"from":"2027-03-01T06`), (`"share":2,`, `"share":3,`))
  tab = opened_elsewhere(downloaded().replace(sound, damaged))
  expect tab.is_visible("That file isn't a rollout, or it has been damaged.")
}

test "a file is refused if a slip in a year has made a period far too long" {
  tab = opened_elsewhere(downloaded().replace(`"from":"2027-03-01T06`, `"from":"2026-03-01T06`))
  expect tab.is_visible("That file isn't a rollout, or it has been damaged.")
}

// The limits fall between the first two starts, and between the two ends.
test "a file may have just those periods that could be pasted" {
  from = each(
    "2027-02-22T07:00",
    "2027-02-22T06:59",
    "2027-03-01T07:00",
    "2027-03-01T08:00",
    "0027-03-01T07:00",
  ) + ":00.000Z"
  to = each("2027-03-01T08:00", "2027-03-01T10:00") + ":00.000Z"
  tab = started()
  paste(tab, line(3, "card,new,1,0"))
  saved = tab.stored(:local, "rollout") else panic("a paste is saved")
  file = saved.replace("2027-03-01T01:00:00.000Z", from).replace("2027-03-01T02:00:00.000Z", to)

  tab.click("Undo")
  offer(tab, "{from},{to},card,new,1,0")
  expect opened_elsewhere(file).is_visible("Replace") == tab.is_enabled("Add the counts")
}

test "a file from the future is refused" {
  (past, future) = each(
    ("2027", "2028"),
    (`"at":"2027`, `"at":"2028`),
    (`"to":"2027-03-01T08`, `"to":"2027-03-01T10`),
  )

  tab = opened_elsewhere(downloaded().replace(past, future))
  expect tab.is_visible("That rollout has times in the future. Check this computer's clock.")
}

test "a rollout is neither replaced nor cleared if the operator cancels" {
  tab = opened_elsewhere(downloaded())
  tab.click("Cancel")
  expect advice(tab) == "Not started"

  first = open_tab("/")
  for button in ["File", "Begin the next rollout", "Cancel"] { first.click(button) }
  expect first.texts(css("#method-card .count")) == ["123 of 400 sign-ins"]
}

test "the next rollout keeps the plan, and none of the evidence" {
  tab = started()
  paste(tab, monday_hour(8, against_1_percent("400,0", "800,0", "2000,0")))
  save_plan(tab, "Stage 1 card", "300")
  for button in ["Overview", "File", "Begin the next rollout", "Clear and begin"] {
    tab.click(button)
  }

  record(tab, "Start at 2%", at: on_monday(8))
  expect tab.texts(css("#method-card .count")) == ["0 of 300 sign-ins"]
}

test "a file is refused if it has an outage that couldn't have been marked" {
  damaged = "That file isn't a rollout, or it has been damaged."
  early = "That rollout has times in the future. Check this computer's clock."
  (sound, edited, problem) = each(
    (`["card"]`, "[]", damaged),
    ("Provider down", " ", damaged),
    ("T07:40", "T07:20", damaged),
    ("T07:40", "T09:40", early),
    (`T07:20:00.000Z","to":"2027-03-01T07:40`, "T09:20", early),
  )

  tab = started()
  mark(tab, "Card", "09:20", "09:40")
  saved = tab.stored(:local, "rollout") else panic("an outage is saved")
  expect opened_elsewhere(saved.replace(sound, edited)).is_visible(problem)
}
