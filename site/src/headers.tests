// Reports whose header gives another order than the usual one.
import test_tabs { css }
import ./page_helpers { advice, counts, effect, in_first_stage, line, offer, started }

with test_tabs

const failures_first = "from,to,method,version,failures,successes"

// A third of the update's sign-ins fail. Read in the usual order, the stage would pass.
fn rows() -> List<Text> {
  ["card", "phone", "app"].flat_map(it => [
    line(8, "{it},old,490,48510"),
    line(8, "{it},new,2000,4000"),
  ])
}

test "nothing is counted under a header that can't be read" {
  (header, separator) = each(
    (failures_first, ";"),
    ("from to method version failures successes", ","),
    ("from,to,method,version,failures,\"successes", ","),
    ("start,end,app,version,failed,ok", ","),
    ("from,to,method,version,,\n,,,,failed,succeeded", ","),
    ("Sign-ins by method", ","),
  )

  tab = started()
  offer(tab, "{header}\n" + rows().join("").replace(",", separator))
  expect effect(tab) == ["0 lines of new counts", "{header.lines().size + 6} lines refused"]
  expect tab.has_text(css("#header-help"), "names the columns in your report's own order")
  expect tab.is_disabled("Add the counts")
  tab.click("Cancel")
  expect advice(tab) == "Hold" and counts(tab) == in_first_stage("0", "0", "0")
}

test "a title above a good header costs no line, and nor does a total under it" {
  var lines = rows()
  lines.insert(2, "Total,,,,2490,52510\n")
  tab = started()
  offer(tab, "Sign-ins by method\n{failures_first}\n{lines.join("")}")
  expect effect(tab) == ["6 lines of new counts", "2 lines refused"]
  expect tab.count(css("#header-help")) == 0
  tab.click("Add the counts")
  expect advice(tab) == "Retreat" and counts(tab) == in_first_stage("4,000", "4,000", "4,000")
}

// A third of the update's sign-ins fail. With the last two columns swapped, it would look better.
test "counts aren't read in the usual order under a header that gives another" {
  tab = started()
  rows = ["card", "phone", "app"].map(
    it => line(8, "{it},old,490,48510") + line(8, "{it},new,1000,2000")
  )
  offer(tab, "start,end,method,version,failures,successes\n" + rows.join(""))
  expect effect(tab) == ["0 lines of new counts", "7 lines refused"]
}
