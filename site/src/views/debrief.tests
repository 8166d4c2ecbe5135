import test_tabs { css }
import ../page_tests/driving {
  admit_letter, admit_photograph, ask, corroborate_letter, line_count, open_hearing, press,
}

with test_tabs

test "resting at once supports nothing" {
  tab = open_hearing()
  tab.click("Rest your case")
  expect tab.texts(css(".score")) == ["Admitted evidence supports 0 of 5 claims"]
  expect tab.count(css(".claim.supported")) == 0 and tab.count(css(".answer")) == 0
}

test "the judge's closing remark goes by how many claims are supported" {
  set_time_limit(120s)
  opening = "“I make these findings under Rule 10."
  tab = open_hearing()
  tab.click("Rest your case")
  expect tab.texts(css(".remark")) == [
    "{opening} Your client may well be right, counsel, but I can go only by what is in evidence.”",
  ]
  tab.click("Reopen the hearing")
  admit_letter(tab)
  tab.click("Rest your case")
  expect tab.texts(css(".score")) == ["Admitted evidence supports 2 of 5 claims"]
  expect tab.texts(css(".remark"))
    == ["{opening} You have made a start. The rest of your client’s story has yet to be proved.”"]
  tab.click("Reopen the hearing")
  admit_photograph(tab)
  tab.click("Rest your case")
  expect tab.texts(css(".score")) == ["Admitted evidence supports 3 of 5 claims"]
  expect tab.texts(css(".remark"))
    == ["{opening} You have most of it, counsel. Look at what is missing, and ask to reopen.”"]
}

test "the debrief says why each claim is or isn't supported" {
  tab = open_hearing()
  admit_letter(tab)
  tab.click("Story")
  ask(tab, "How", "do you know the bedroom in 3B?")
  ask(tab, "What", "happened to the bed?")
  press(tab, ["Receipt", "Mark it", "Offer it", "Note", "Mark it", "Rest your case"])
  expect tab.texts(css(".score")) == ["Admitted evidence supports 2 of 5 claims"]
  expect tab.texts(css(".outcome"))
    == ["Not supported", "Supported", "Supported", "Not supported", "Not supported"]
  expect tab.texts(css(".claim li")) == [
    "The photograph: not marked",
    "The letter: admitted",
    "The letter: admitted",
    "Or the note: not yet offered",
    "The note: not yet offered",
    "And testimony to show that no repair was made: none",
    "The receipt: offer refused",
    "And testimony to show what the leak ruined: line 22",
  ]
  expect tab.count(css(".claim .met")) == 3
}

test "supposing an answer struck shows what would fall, and leaves the record alone" {
  tab = open_hearing()
  admit_letter(tab)
  corroborate_letter(tab)
  tab.click("Rest your case")

  tab.click("Suppose line 12 were struck")
  expect tab.is_visible("With line 12 struck, 2 of 5 claims would be supported.")
  tab.click("Suppose line 23 were struck")
  expect tab.is_visible("With lines 12 and 23 struck, 0 of 5 claims would be supported.")
  expect tab.texts(css(".fallen")) == ["line 23", "line 12", "line 25"]
  expect tab.texts(css(".foundation:first-child .unproved .label")) == ["Who wrote it"]
  expect tab.texts(css(".stamp")) == ["Set aside"] and tab.count(css(".claim.supported")) == 0
  expect tab.texts(css(".score")) == ["Admitted evidence supports 2 of 5 claims"]
  tab.click("Suppose line 12 were struck")
  expect tab.count(css(".claim.supported")) == 2
  tab.click("Back to the real record")
  expect tab.count(css(".fallen")) == 0

  press(tab, ["Suppose line 8 were struck", "Reopen the hearing"])
  expect tab.texts(css(".stamp")) == ["Admitted"] and tab.count(css("del")) == 0
}

test "starting over asks first, and then leaves a clean record" {
  tab = open_hearing()
  press(tab, ["Note", "Mark it", "Start over"])
  tab.press("escape")
  expect line_count(tab) == 1
  press(tab, ["Rest your case", "Start over", "Erase the record", "Begin the hearing"])
  expect line_count(tab) == 0
  expect tab.texts(css(`[aria-selected="true"]`)) == ["Letter"]
}
