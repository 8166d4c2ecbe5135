import test_tabs { css }
import ../court/scripts { at_line, letter_admitted, letter_before_cross, letter_foundation }
import ../page_tests/driving {
  admit_every_exhibit, admit_letter, ask, introduce_exhibit, open_hearing, press, resume_hearing,
  tell_story, why_the_office,
}

with test_tabs

test "hints follow the record, and stay off once they're turned off" {
  tab = open_hearing()
  tab.click("Call Mr. Dudek")
  expect tab.texts(css(".hint")) == ["Mark the letter, so that the record has a name for it."]
  introduce_exhibit(tab, "Mr. Dudek")
  expect tab.has_text(css(".hint"), "Call Ms. Tavares")
  press(tab, ["Call Ms. Tavares", "Show the witness"])
  expect tab.has_text(css(".hint"), "Establish how the witness knows the letter. Open with “How”")
  tab.click("Hints from your supervisor")
  tab.reload()
  expect tab.count(css(".hint")) == 0
}

test "hints stop after the first exhibit, and can be asked for again" {
  tab = open_hearing()
  admit_letter(tab)
  expect tab.has_text(css(".hint"), "try it without me")
  tab.click("Note")
  expect tab.count(css(".hint")) == 0
  tab.click(css(`[role="tab"]:first-child`))
  press(tab, ["Hints from your supervisor", "Turn to the photograph."])
  expect tab.has_text(css(".hint"), "Mark the photograph")
}

test "once every exhibit is in, the hints turn to the story, and then say to rest" {
  set_time_limit(120s)
  tab = open_hearing()
  admit_every_exhibit(tab)
  tab.click("Hints from your supervisor")
  expect tab.texts(css(".hint")) == ["That one’s done. Turn to the story."]
  tab.click("Turn to the story.")
  tell_story(tab)
  expect tab.texts(css(".hint")) == ["That’s everything we came with. Rest your case."]
}

test "the supervisor doesn't praise an exhibit that has been set aside" {
  tab = resume_hearing(letter_admitted + [:strike(at_line(12))])
  expect tab.texts(css(".stamp")) == ["Set aside"]
  expect tab.texts(css(".hint")) == []
}

test "the supervisor says to move on just when the exhibit in hand is in evidence" {
  set_time_limit(120s)

  // Who wrote it is said twice, so the letter survives the loss of either answer.
  moves = letter_foundation
    + [:ask(:letter_who), :offer(:letter), :strike(at_line(each(8, 10, 12, 14, 16, 18)))]
  tab = resume_hearing(moves)
  if each(false, true) { tab.click("Hints from your supervisor") }
  says_done = tab.texts(css(".hint")).any(it => it.contains("done."))
  expect says_done == (tab.texts(css(".stamp")) == ["Admitted"])
}

test "hints go on until the first exhibit has come through cross-examination and redirect" {
  tab = resume_hearing(letter_before_cross)
  for (words, control) in [
    ("Pass the witness to Mr. Pruitt.", "Pass the witness"),
    ("he is allowed to lead. Let it go.", "Let it go"),
    ("Object to it as a guess or hearsay.", "Guess or hearsay"),
    ("Object that it’s beyond the direct.", "Beyond the direct"),
  ] {
    expect tab.has_text(css(".hint"), words)
    tab.click(control)
  }

  expect tab.texts(css(".hint")) == [
    "On redirect, have the witness explain why the letter went to the office. Open with “What”, and don’t lead.",
  ]
  ask(tab, "What", why_the_office)
  expect tab.has_text(css(".hint"), "try it without me")
}
