// Whole examinations under Rule 11, made by pressing the page's controls.
import test_tabs { css }
import ../court/scripts { letter_before_cross, letter_crossed, letter_explained }
import ./driving {
  admit_letter, ask, heard, introduce_exhibit, is_held, lapses_listed, line_count, open_hearing,
  open_with_cross, press, resume_hearing, said_at, strike, why_the_office,
}

with test_tabs

test "the judge announces cross-examination at line 1, and it lasts until Start over" {
  tab = open_with_cross()
  announcement = "Cross-examination is allowed under Rule 11. Counsel, call your first witness."
  expect heard(tab) == [announcement] and said_at(tab, 1) == "Judge Amari: {announcement}"
  press(tab, ["Rest your case", "Reopen the hearing", "Call Mr. Osei"])
  tab.reload()
  expect tab.texts(css(".pass p")) == ["Mr. Pruitt has nothing to ask Mr. Osei for now."]
  expect tab.is_disabled("Pass the witness")
  press(tab, ["Start over", "Erase the record", "Begin the hearing", "Call Mr. Osei"])
  expect line_count(tab) == 1 and not tab.is_visible("Pass the witness")
}

test "in any other hearing, a witness needn't be passed" {
  tab = open_hearing()
  press(tab, ["Story", "Call Mr. Osei"])
  ask(tab, "How", "do you know the bedroom in 3B?")
  tab.click("Call Mr. Dudek")
  expect heard(tab) == ["The tenant calls Ray Dudek."]
}

test "a concession that's left unexplained sets the letter aside, and costs its claims" {
  set_time_limit(120s)
  tab = open_with_cross()
  admit_letter(tab)
  expect said_at(tab, 19).ends_with("The foundation for Exhibit 1 is at lines 11, 13, 15 and 17.")
  expect is_held(tab, "Call Mr. Osei") and is_held(tab, "Rest your case")
  press(tab, ["Pass the witness", "Leading", "Guess or hearsay", "Beyond the direct"])
  expect tab.texts(css(".line:nth-child(n + 20) p")) == [
    "You: I pass the witness.",
    "Mr. Pruitt: You never handed the letter to Mr. Crane, did you?",
    "You: Objection. Leading.",
    "Judge Amari: Overruled under Rule 11. Counsel may lead on cross-examination.",
    "Ms. Tavares: No, I didn’t. I only got as far as the front desk.",
    "Judge Amari: Shaken under Rule 11. What Ms. Tavares says to show how the letter was delivered counts only once line 23 is explained. As it stands, nothing shows how the letter was delivered. Exhibit 1 is set aside.",
    "Mr. Pruitt: The receptionist probably lost it, didn’t she?",
    "You: Objection. Guess or hearsay.",
    "Judge Amari: Sustained under Rule 3. The question invites a guess or hearsay.",
    "Mr. Pruitt: You’re at work all day, aren’t you?",
    "You: Objection. Beyond the direct.",
    "Judge Amari: Sustained under Rule 11. No answer stands in which Ms. Tavares says that no repair was made.",
    "Mr. Pruitt: Nothing further.",
  ]
  expect said_at(tab, 24).contains("Shaken") and line_count(tab) == 29
  expect not is_held(tab, "Call Mr. Osei") and tab.is_disabled("Pass the witness")
  tab.click("Rest your case")
  expect tab.texts(css(".score")) == ["Admitted evidence supports 0 of 5 claims"]
  expect lapses_listed(tab)
    == ["22 Lost objection: Leading, Rule 11", "23 Unexplained concession, Rule 11"]
  expect tab.has_text(css(".lapses"), "What {why_the_office}")
  tab.click("Download the transcript")
  expect tab.downloads()[0]
    .text()
    .contains("  22  You: Objection. Leading.\n  22  Judge Amari: Overruled")
}

test "an open question on redirect restores the letter, and its claims rest on the explanation" {
  set_time_limit(120s)
  tab = resume_hearing(letter_crossed)
  ask(tab, "How", "was Exhibit 1 delivered?")
  expect said_at(tab, 31).contains("I carried it") and line_count(tab) == 31
  ask(tab, "Did", "you take Exhibit 1 to the office because the lease says to?")
  expect said_at(tab, 33).contains("Sustained under Rule 2.")
  ask(tab, "What", why_the_office)
  expect said_at(tab, 35).contains("My lease names the office")
  expect said_at(tab, 36)
    == "Judge Amari: Restored under Rule 9. With line 35, Exhibit 1 is back in evidence."
  tab.click("Rest your case")
  expect tab.texts(css(".score")) == ["Admitted evidence supports 2 of 5 claims"]
  expect lapses_listed(tab) == ["22 Lost objection: Leading, Rule 11"]
  tab.click("Suppose line 35 were struck")
  expect tab.is_visible("With line 35 struck, 0 of 5 claims would be supported.")
  expect tab.texts(css(".fallen")) == ["line 15", "line 31", "line 35"]
  press(tab, ["Back to the real record", "Suppose line 15 were struck"])
  expect tab.is_visible("With line 15 struck, 2 of 5 claims would be supported.")
}

test "an explanation can be struck and given again, and proves nothing alone" {
  set_time_limit(120s)
  tab = resume_hearing(letter_explained)
  expect not tab.is_visible("Strike line 23")
  tab.click("Strike line 35")
  expect tab.has_text(css("dialog"), "Exhibit 1 is set aside. That would cost you 2 claims.")
  tab.click("Move to strike")
  expect said_at(tab, 38).ends_with("Exhibit 1 is set aside.")
  ask(tab, "What", why_the_office)
  expect said_at(tab, 41).ends_with("With line 40, Exhibit 1 is back in evidence.")
  strike(tab, 15)
  expect tab.texts(css(".stamp")) == ["Admitted"]
  strike(tab, 31)
  expect said_at(tab, 45).ends_with("Exhibit 1 is set aside.") and tab.is_visible("Strike line 40")
  expect tab.texts(css(".stamp")) == ["Set aside"]
}

test "questions that were beyond the direct come back once the fact is given again" {
  set_time_limit(120s)
  tab = resume_hearing(letter_before_cross)
  strike(tab, 15)
  press(tab, ["Pass the witness", "Beyond the direct", "Beyond the direct", "Beyond the direct"])
  for number in [24, 26, 28] {
    expect said_at(tab, number).contains("Sustained under Rule 11.")
  }

  ask(tab, "How", "was Exhibit 1 delivered?")
  expect said_at(tab, 32).contains("Restored") and is_held(tab, "Rest your case")
  press(tab, ["Pass the witness", "Beyond the direct", "Let it go"])
  expect said_at(tab, 34) == "Mr. Pruitt: You never handed the letter to Mr. Crane, did you?"
  expect said_at(tab, 35).contains("Overruled under Rule 11.")
  expect said_at(tab, 37).ends_with("Exhibit 1 is set aside.")
  expect said_at(tab, 39).starts_with("Ms. Tavares: I don’t know.")
  expect said_at(tab, 40) == "Mr. Pruitt: Nothing further."
  tab.click("Rest your case")
  expect lapses_listed(tab) == [
    "35 Lost objection: Beyond the direct, Rule 11",
    "36 Unexplained concession, Rule 11",
    "38 Missed objection, Rule 3",
  ]
}

test "another witness restores the photograph, and the shaken answer still doesn't count" {
  set_time_limit(120s)
  tab = open_with_cross()
  tab.click("Photo")
  introduce_exhibit(tab, "Mr. Osei")
  ask(tab, "How", "do you know the bedroom in 3B?")
  ask(tab, "What", "does Exhibit 1 show?")
  ask(tab, "Who", "took Exhibit 1?")
  ask(tab, "How", "does Exhibit 1 compare with what you saw?")
  for _ in 0..2 { ask(tab, "When", "was Exhibit 1 taken?") }
  press(tab, ["Offer it", "Pass the witness", "Let it go", "Guess or hearsay"])
  expect said_at(tab, 23).contains("Admitted")
    and said_at(tab, 27).ends_with("Exhibit 1 is set aside.")
  press(tab, ["Call Ms. Tavares", "Show the witness"])
  ask(tab, "How", "do you know the bedroom in 3B?")
  ask(tab, "How", "does Exhibit 1 compare with what you saw?")
  expect said_at(tab, 38).ends_with("With line 37, Exhibit 1 is back in evidence.")
  press(tab, ["Pass the witness", "Beyond the direct"])
  expect said_at(tab, 40) == "Mr. Pruitt: You’re at work all day, aren’t you?"
  expect said_at(tab, 42) == "Mr. Pruitt: Nothing further."
  expect tab.texts(css(".fact"))[3] == "That it is fair and accurate line 37 line 15 shaken"
  tab.click("Rest your case")
  expect tab.texts(css(".score")) == ["Admitted evidence supports 1 of 5 claims"]
  expect tab.is_visible("Suppose line 37 were struck")
    and not tab.is_visible("Suppose line 15 were struck")
}

test "a concession leaves another witness's answer on the same fact" {
  set_time_limit(120s)
  tab = open_with_cross()
  press(tab, ["Story", "Call Ms. Halloran"])
  for (witness, choice) in [("Mr. Osei", "Beyond the direct"), ("Ms. Tavares", "Let it go")] {
    tab.click("Call {witness}")
    ask(tab, "How", "do you know the bedroom in 3B?")
    ask(tab, "What", "repairs, if any, have been made to the ceiling?")
    press(tab, ["Pass the witness", choice])
  }

  expect said_at(tab, 10).contains("Sustained under Rule 11.")
  expect said_at(tab, 20)
    == "Judge Amari: Shaken under Rule 11. What Ms. Tavares says to show that no repair was made counts only once line 19 is explained. Other testimony still shows that no repair was made."
  expect tab.texts(css(".fact"))[0] == "That no repair was made line 7 line 16 shaken"
}

test "his question outlasts a reload, and a concession shakes an answer that's given later" {
  set_time_limit(120s)
  tab = open_with_cross()
  press(tab, ["Note", "Call Mr. Dudek", "Mark it", "Show the witness"])
  ask(tab, "How", "do you know the handwriting on Exhibit 1, if you do?")
  tab.click("Pass the witness")
  tab.reload()
  expect line_count(tab) == 9
    and tab.texts(css(".floor q")) == ["You didn’t see the note written, did you?"]
  tab.click("Let it go")
  expect said_at(tab, 11).starts_with("Judge Amari: Shaken under Rule 11.")
  ask(tab, "Who", "wrote Exhibit 1?")
  expect tab.texts(css(".fact"))[3] == "Who wrote it line 14 shaken"
  ask(tab, "How", "can you tell who wrote Exhibit 1, without having seen it written?")
  expect tab.texts(css(".fact.proved")) == ["Who wrote it line 14"] and line_count(tab) == 16
  tab.click("Rest your case")
  expect lapses_listed(tab) == ["9 Missed objection, Rule 11"]
}
