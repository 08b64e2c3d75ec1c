// The example in README.md, run from its own text.
import clock { FakeClock }
import test_tabs { BrowserTab }
import ./page_helpers { advice, paste, reason, started }
import ./rules/tallinn

with test_tabs

const readme: Str = embed "../../README.md"

fn expect_board_as_quoted(tab: BrowserTab, expected: Str) {
  expect advice(tab) == expected
  unwrapped = readme.replace("\n>\n>", "").replace("\n>", "")
  expect unwrapped.contains("**{expected}** {reason(tab)}\n")
}

// The days are a weekday, a Sunday night and a leap day.
test "the README's example gives the advice that it quotes, whatever day it is" {
  today = tallinn.parse(each("2027-01-08 12:00", "2027-10-31 00:30", "2040-02-29 09:00"))
  var that_day = FakeClock { ms: today.ms() }
  with Clock = edit that_day {
    report = readme.split_text("```").list()[1].trim()
    tab = started(at: "2026-06-01 09:00")
    paste(tab, report)
    expect_board_as_quoted(tab, "Retreat")
    tab.click("Undo")
    paste(tab, report.replace("80,20", "98,2"))
    expect_board_as_quoted(tab, "Hold")
  }
}
