// What Undo takes back, even when there's another tab or the browser can't save.
import test_tabs { BrowserTab, open_tab }
import ./page_helpers {
  advice, is_ticked_in, monday_hour, paste, periods, record, short_report, started, zeros_checkbox,
}

with test_tabs

fn undo_if_offered(tab: BrowserTab) {
  if tab.is_enabled("Undo") { tab.click("Undo") }
}

fn paste_unsaved(tab: BrowserTab, report: Str) {
  tab.set_storage_full(true)
  paste(tab, report)
  tab.set_storage_full(false)
}

test "after a failed save, Undo keeps the harm and the withdrawal that another tab has saved" {
  first = started()
  paste(first, monday_hour(8))
  second = open_tab("/")
  paste_unsaved(first, monday_hour(7))
  paste(second, monday_hour(9, ["card,new,0,3000"]))
  record(second, "Withdraw the update")

  undo_if_offered(first)
  for tab in [first, second] {
    tab.reload()
    expect advice(tab) == "Withdrawn"
    expect periods(tab) == ["Mon 1 Mar, 09:00–10:00", "Mon 1 Mar, 08:00–09:00"]
  }
}

type Move = nothing | saved_paste | unsaved_paste | unsaved_undo

fn make(tab: BrowserTab, move: Move, hour: Int) {
  match move {
    :nothing => {}
    :saved_paste => paste(tab, monday_hour(hour))
    :unsaved_paste => paste_unsaved(tab, monday_hour(hour))
    :unsaved_undo => {
      tab.set_storage_full(true)
      undo_if_offered(tab)
      tab.set_storage_full(false)
    }
  }
}

test "whatever a tab did before and after another's save, Undo goes back no further than that" {
  set_time_limit(120s)
  first = started()
  paste(first, monday_hour(8))
  second = open_tab("/")
  make(first, each(Move.all), 9)
  if each(true, false) {
    record(second, "Withdraw the update")
  } else {
    for button in ["Steps", "Erase this step"] { second.click(button) }
  }

  saved = second.stored(:local, "rollout")

  make(first, each(Move.all), 10)
  while first.is_enabled("Undo") {
    first.click("Undo")
    expect first.stored(:local, "rollout") == saved
  }

  expect first.stored(:local, "rollout") == saved
}

test "with no other tab, Undo takes back a change that couldn't be saved, and then earlier ones" {
  tab = started()
  paste(tab, monday_hour(8))
  paste_unsaved(tab, monday_hour(9))
  tab.click("Undo")
  expect periods(tab) == ["Mon 1 Mar, 08:00–09:00"]
  tab.click("Undo")
  tab.reload()
  expect advice(tab) == "Hold"
}

test "Undo takes back a change, but never another tab's" {
  tab = started()
  record(tab, "Withdraw the update")
  tab.click("Undo")
  expect advice(tab) == "Hold" and not tab.is_disabled("Undo")

  other = open_tab("/")
  record(other, "Withdraw the update")
  expect advice(tab) == "Withdrawn" and tab.is_disabled("Undo")
}

test "Undo doesn't reach back past a skip in practice, which would lose the hours skipped" {
  tab = open_tab("/")
  record(tab, "Withdraw the update")
  expect not tab.is_disabled("Undo")
  tab.click("Skip 3 hours")
  expect tab.is_disabled("Undo")
}

test "one Undo takes back the counts and the zeros, and leaves the tick" {
  tab = started()
  before = tab.stored(:local, "rollout")
  paste(tab, short_report(), ticked: true)
  tab.click("Undo")
  expect tab.stored(:local, "rollout") == before
  tab.click("Paste counts")
  expect tab.is_checked(zeros_checkbox)
}

test "another tab's tick doesn't cost this one its Undo" {
  tab = started()
  expect not is_ticked_in(open_tab("/"), "My rollout", then_click: true)
  expect is_ticked_in(tab, "My rollout") and tab.is_enabled("Undo")
}
