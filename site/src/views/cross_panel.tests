import test_tabs { css }
import ../court/hearing { Move }
import ../court/scripts { at_line, letter_before_cross, letter_challenged, letter_sidestepped }
import ../page_tests/driving {
  admit_letter, is_held, line_count, open_with_cross, press, resume_hearing,
}

with test_tabs

test "while a question is due, the page says why you can't call another witness or rest" {
  reason =
    "Mr. Pruitt has questions for Ms. Tavares. Pass the witness before you call another or rest."
  tab = resume_hearing(letter_before_cross)
  expect tab.texts(css(".pass p")) == [reason]
  control = each("Call Mr. Osei", "Rest your case")
  expect is_held(tab, control)
  tab.focus(control)
  tab.press("enter")
  expect line_count(tab) == 19 and tab.has_text(css("[data-kind]"), reason)
}

test "when a reinstated answer's witness has left, the page and the hints say whom to recall" {
  tab = resume_hearing(letter_sidestepped + [:call(:osei), :reinstate(at_line(15))])
  reason = "Mr. Pruitt has questions for Ms. Tavares. Recall and pass that witness before you call another or rest."
  expect tab.texts(css(".pass p")) == [reason] and tab.is_disabled("Pass the witness")
  expect tab.texts(css(".hint"))
    == ["Recall Ms. Tavares. Mr. Pruitt may ask about the answer that you reinstated."]
  control = each("Call Mr. Dudek", "Rest your case")
  expect is_held(tab, control)
  tab.focus(control)
  tab.press("enter")
  expect line_count(tab) == 33 and tab.has_text(css("[data-kind]"), reason)
  expect tab.attribute("Call Ms. Tavares", "aria-disabled") == "false"
  press(tab, ["Call Ms. Tavares", "Pass the witness"])
  expect tab.texts(css(".floor q")) == ["You never handed the letter to Mr. Crane, did you?"]
}

test "when two such witnesses have left, the page names both" {
  osei: List<Move> = [
    :call(:osei), :ask(:room_how_known), :ask(:bed_what), :strike(at_line(34)), :pass,
    :object(:beyond_direct),
  ]
  tab = resume_hearing(
    letter_sidestepped + osei + [:call(:dudek), :reinstate(at_line(34)), :reinstate(at_line(15))]
  )
  expect tab.texts(css(".pass p")) == [
    "Mr. Pruitt has questions for Ms. Tavares and Mr. Osei. Recall and pass each of them before you call another or rest.",
  ]
}

test "at his question, nothing but the four choices can be used, and no step is ticked off" {
  tab = resume_hearing(letter_before_cross)
  press(tab, ["Photo", "Pass the witness"])
  expect tab.texts(css(".floor q")) == ["You never handed the letter to Mr. Crane, did you?"]
  expect tab.texts(css(".floor button"))
    == ["Let it go", "Leading", "Guess or hearsay", "Beyond the direct"]
  expect tab.is_focused(css(".floor")) and tab.count(css(".risen")) == 1
  expect not tab.is_visible("Ask") and not tab.is_visible("Pass the witness")
  expect tab.count(css(".steps .done")) == 0 and tab.is_disabled("Strike line 15")
  for control in ["Mark it", "Offer it", "Call Mr. Osei", "Rest your case"] {
    expect is_held(tab, control)
  }
}

test "trying to rest at his question adds no line, and brings a notice of why" {
  tab = open_with_cross()
  admit_letter(tab)
  press(tab, ["Pass the witness", "Rest your case"])
  expect line_count(tab) == 21
  expect tab.texts(css(".toast"))
    == ["Mr. Pruitt has asked a question. Let it go or object, before you do anything else. ×"]
}

test "the scene shows whether your objection was won" {
  tab = resume_hearing(letter_challenged + [:let_go])
  expect tab.texts(css(".placard.lost")) == ["Shaken"]
  tab.click("Guess or hearsay")
  expect tab.texts(css(".placard")) == ["Sustained"] and tab.count(css(".placard.won")) == 1
}
