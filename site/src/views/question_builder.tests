import test_tabs { css }
import ../court/scripts { letter_crossed }
import ../page_tests/driving {
  admit_letter, ask, heard, introduce_exhibit, open_hearing, press, resume_hearing, why_the_office,
}

with test_tabs

test "five open questions get the letter stamped" {
  tab = open_hearing()
  admit_letter(tab)
  expect tab.texts(css(".stamp")) == ["Admitted"]
  expect tab.texts(css(".placard")) == ["Admitted"]
}

test "a leading question is stopped, and can be rephrased" {
  tab = open_hearing()
  introduce_exhibit(tab, "Ms. Tavares")
  ask(tab, "How", "do you recognize Exhibit 1?")
  ask(tab, "Isn’t it true that", "you wrote Exhibit 1?")
  expect heard(tab)[2]
    == "Sustained under Rule 2. The words “you wrote” supply the answer. Rephrase."
  ask(tab, "Who", "wrote Exhibit 1?")
  expect heard(tab)[1] == "I did. That’s my signature. This is the polite draft."
  expect tab.is_disabled("Ask")
}

test "a half-built question outlasts a new witness, but not a new opening or subject" {
  tab = open_hearing()
  introduce_exhibit(tab, "Ms. Tavares")
  press(tab, ["Isn’t it true that", "you wrote Exhibit 1?", "Call Mr. Osei"])
  expect tab.texts(css(".sentence p")) == ["Isn’t it true that Ms. Tavares wrote Exhibit 1?"]
  expect not tab.is_disabled("Ask")
  tab.click(each("Who", "Photo"))
  expect tab.is_disabled("Ask")
}

test "a concession adds two questions for its witness, on any subject, and none for the next" {
  tab = resume_hearing(letter_crossed)
  press(tab, ["Story", "What"])
  expect tab.texts(css("#endings button"))[3..] == [why_the_office]
  tab.click("Did")
  leading = "you take Exhibit 1 to the office because the lease says to?"
  expect tab.texts(css("#endings button")) == ["the leak soak the mattress?", leading]
  tab.click(leading)
  expect not tab.is_disabled("Ask")
  tab.click("Call Mr. Osei")
  expect tab.texts(css("#endings button")) == ["the leak soak the mattress?"]
    and tab.is_disabled("Ask")
}
