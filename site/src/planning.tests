import test_tabs { BrowserTab, css }
import ./page_helpers { advice, hour_of, paste, started }

with test_tabs

// The first stage has just passed, and the plan is open.
fn planning() -> BrowserTab {
  tab = started()
  paste(tab, hour_of(8, "400,0", "800,0", "2000,0"))
  tab.click("Plan")
  expect advice(tab) == "Widen"
  tab
}

test "each method's minimum is its own, and applies once it's saved" {
  (field, minimum) = each(("card", "401"), ("phone", "801"), ("app", "2001"))
  tab = planning()
  tab.type("Stage 1 {field}", minimum)
  tab.click("Overview")
  expect advice(tab) == "Widen"
  tab.click("Plan")
  tab.click("Save the plan")
  expect tab.texts(css("#reason")) == ["The new version needs more {field} sign-ins."]
  tab.click("Undo")
  expect advice(tab) == "Widen" and tab.value("Stage 1 {field}") != minimum
}

// With no failures in 400, the card's interval ends at +0.64 points at 99%, and at −0.32 at 90%.
test "the tolerance and the confidence both bear on the advice" {
  tab = planning()
  tab.type("Tolerated rise in failures", "0.5")
  tab.click("Save the plan")
  expect tab.texts(css("#reason"))
    == ["Every minimum is met, but card failures could still be too high."]
  tab.type("Confidence", "90%")
  tab.click("Save the plan")
  expect advice(tab) == "Widen"
}

test "stages can be added in any order, and removed" {
  tab = planning()
  tab.type("Name of the update", " Autumn release ")
  tab.click("Add a stage")
  tab.type("Stage 5 share", "5")
  tab.click("Remove stage 3")
  tab.click("Save the plan")
  tab.reload()
  expect tab.texts(css("#track li")) == ["2% of users, now", "5%", "10%", "50%", "Everyone"]
  expect tab.is_visible("Widen to 5%") and tab.texts(css("h1")) == ["Autumn release"]
}

test "a plan that's half filled, repeats a share or drops the running stage isn't saved" {
  tab = planning()
  saved = tab.stored(:local, "rollout")
  for (field, text, problem) in [
    ("Stage 2 app", "", "Fill in every field."),
    ("Name of the update", " ", "Fill in every field."),
    ("Stage 2 share", "50", "Give each stage a different share of users."),
    ("Stage 1 share", "3", "The 2% stage is running, so it has to stay in the plan."),
  ] {
    tab.type(field, text)
    tab.click("Save the plan")
    expect tab.texts(css("#plan .alert")) == [problem]
    tab.click("Discard changes")
  }

  tab.type("Stage 1 card", "0")
  tab.click("Save the plan")
  expect tab.stored(:local, "rollout") == saved
}

test "after the last stage, the update goes to everyone" {
  tab = planning()
  for _ in 0..3 { tab.click("Remove stage 2") }
  expect tab.is_disabled("Remove stage 1")
  tab.click("Save the plan")
  tab.click("Widen to everyone")
  tab.click("Record the step")
  expect advice(tab) == "Complete"
}
