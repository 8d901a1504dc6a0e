import test_tabs
import ../page_helpers { line, open_saved }

with test_tabs

test "one press of Start over doesn't lose a finished railway" {
  finished = "SSULLsLLLULUsLLLLLRULLLDSSRDLLLLLDDR"
  tab = open_saved("summit", finished)
  tab.click("Start over")
  tab.reload()
  expect line(tab) == finished
}
