import test_tabs { css }
import ../case/rules { Rule, wording }
import ../driving { open_hearing }

with test_tabs

test "a ruling's citation opens the printed rule" {
  tab = open_hearing()
  for step in ["Receipt", "Mark it", "Show Mr. Pruitt", "Offer it"] { tab.click(step) }
  expect tab.attribute(css(".exchange .rule"), "data-tip") == wording(:receipts)
  tab.click(css(".exchange .rule"))
  expect tab.texts(css("dialog .rules p")) == Rule.all.map(it => "{wording(it)}")
  expect tab.texts(css(`dialog [aria-current="true"] h3`)) == ["Rule 7. Receipts"]
  tab.click("Close")
  expect tab.count(css("dialog")) == 0
}

test "the case file can be read during the hearing" {
  tab = open_hearing()
  tab.click("Case file")
  expect tab.texts(css("dialog h3"))
    == ["Noemi Tavares", "Walter Osei", "June Halloran", "Ray Dudek"]
}
