import test_tabs { css }
import ../court/scripts { at_line, letter_crossed, letter_explained }
import ../page_tests/driving {
  admit_letter, ask, heard, in_line, introduce_exhibit, open_hearing, resume_hearing,
  why_the_office,
}

with test_tabs

test "the checklist cites what was proved, and leaves out hearsay" {
  tab = open_hearing()
  tab.click("Photo")
  introduce_exhibit(tab, "Ms. Tavares")
  ask(tab, "How", "do you know the bedroom in 3B?")
  ask(tab, "What", "does Exhibit 1 show?")
  ask(tab, "Who", "took Exhibit 1?")
  expect heard(tab)[3]
    == "Struck under Rule 3. Line 12 is not first-hand, so it can’t show who took the photograph."
  expect tab.texts(css(".basis")) == ["How Ms. Tavares knows the room line 8"]
  expect tab.texts(css("del"))
    == ["I was at work. Walter, from across the hall, told me that he took it."]

  tab.click("Call Mr. Osei")
  expect tab.texts(css(".basis")) == ["How Mr. Osei knows the room is missing"]
  expect tab.texts(css(".fact")) == [
    "What it shows line 10",
    "Who took it is missing",
    "When it was taken is missing",
    "That it is fair and accurate is missing",
  ]
}

test "a citation leads to its line of the record" {
  tab = open_hearing()
  introduce_exhibit(tab, "Ms. Tavares")
  ask(tab, "How", "do you recognize Exhibit 1?")
  tab.click("Go to line 8")
  expect tab.texts(css(".followed .gutter")) == ["8"]
  expect tab.has_text(css(".followed"), "It was written at my kitchen table")
  tab.click("Call Mr. Osei")
  expect tab.count(css(".followed")) == 0
}

test "a finished foundation asks nothing of the next witness" {
  tab = open_hearing()
  admit_letter(tab)
  tab.click("Call Mr. Dudek")
  expect tab.texts(css(".basis")) == ["How the witness knows it line 8"]
}

test "the checklist and the record show answers as shaken, until they're explained" {
  tab = resume_hearing(letter_crossed + [:ask(:letter_how_sent), :strike(at_line(15))])
  expect tab.texts(css(".checklist li:not(.proved)")) == ["How it was delivered line 31 shaken"]
  expect tab.texts(css(".unfounded"))
    == ["Shaken. This won’t count until the witness explains line 23."]
  ask(tab, "What", why_the_office)
  expect tab.texts(css(".fact"))[2] == "How it was delivered line 31"
  expect tab.count(css(".shaken, .unfounded")) == 0
}

test "an explanation is flagged too, while its witness hasn't said how they know" {
  tab = resume_hearing(letter_explained + [:strike(at_line(9))])
  expect tab.texts(in_line(35, ".unfounded"))
    == ["This won’t count until the witness says again how they know."]
}
