import test_tabs { css, open_tab }
import ../case/rules { Rule, wording }
import ../page_tests/driving { open_hearing, press }

with test_tabs

test "a ruling's citation opens the printed rule" {
  tab = open_hearing()
  press(tab, ["Receipt", "Mark it", "Show Mr. Pruitt", "Offer it"])
  expect tab.attribute(css(".exchange .rule"), "data-tip") == wording(:receipts)
  tab.click(css(".exchange .rule"))
  expect tab.texts(css("dialog .rules p")) == Rule.all.map(it => "{wording(it)}")
  expect tab.texts(css(`dialog [aria-current="true"] h3`)) == ["Rule 7. Receipts"]
  tab.click("Close")
  expect tab.count(css("dialog")) == 0
}

test "wherever the rules are printed, they're said to be made up, and two have their notes" {
  is_in_sheet = each(false, true)
  tab = if is_in_sheet { open_hearing() } else { open_tab("/") }
  if is_in_sheet { tab.click("Rules") }
  expect tab.count(css(".rules")) == 1
  expect tab.has_text(css(".caveat"), "made up for practice, and no lawyer has reviewed them")
  note = "Many real tribunals don't require testimony about who took a photograph."
  cross_note = "In a real hearing, a concession usually weakens evidence without excluding it."
  expect tab.texts(css(".rules small")) == [note, cross_note]
  expect tab.texts(css(".rules li:nth-child(11) > *"))
    == ["Rule 11. Cross-examination", wording(:cross), cross_note]
  expect tab.texts(css(".rules li:nth-child(6) > *"))
    == ["Rule 6. Photographs", wording(:photographs), note]
}

test "the case file can be read during the hearing" {
  tab = open_hearing()
  tab.click("Case file")
  expect tab.texts(css("dialog h3"))
    == ["Noemi Tavares", "Walter Osei", "June Halloran", "Ray Dudek"]
}
