import test_tabs { css, open_tab }
import ../page_helpers { lay, start_over }

with test_tabs

test "a finished box keeps its tick when it's taken apart" {
  tab = open_tab("/")
  lay(tab, "SDLLSL")
  expect tab.count(css(".shelf .done")) == 0
  lay(tab, "L")
  start_over(tab)
  tab.reload()
  expect tab.texts(css(".shelf .done")) == ["1"]
}

test "the near miss in the second box doesn't count" {
  tab = open_tab("/")
  tab.click("Box 2: The Last Gap")
  expect tab.texts(css(".gauges dd"))
    == ["2.6 cm", "100 − 70√2 cm west", "30√2 − 40 cm south", "0°", "0 steps"]
  expect tab.texts(css(".goals li:not(.met)")) == ["Close the circuit"]
  expect tab.count(css(".shelf .done")) == 0
}

test "the last box doesn't invite a peek, which would cost its star" {
  tab = open_tab("/")
  tab.click("Box 7: The Summit Line")
  expect tab.texts(css(".brief p")) == ["Thirty-six pieces, five stations and four steps to climb."]
}
