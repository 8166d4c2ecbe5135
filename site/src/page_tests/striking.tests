// Striking an answer under Rule 9: the warning that comes first, and what the strike then does.
import test_tabs { BrowserTab, css }
import ../court/scripts {
  at_line, letter_admitted, letter_before_cross, letter_foundation, note_foundation,
  photo_foundation, receipt_restored_by_notes,
}
import ./driving {
  admit_every_exhibit, admit_letter, ask, corroborate_letter, heard, in_line, line_count,
  open_hearing, press, resume_hearing, said_at, strike, tell_story,
}

with test_tabs

test "striking the only proof of a fact sets the exhibit aside until it's proved again" {
  tab = open_hearing()
  admit_letter(tab)
  tab.click("Strike line 12")
  expect tab.is_visible(
    "Without it, nothing shows who wrote the letter. Exhibit 1 is set aside. That would cost you 2 claims."
  )
  tab.click("Move to strike")
  expect tab.texts(css(".stamp")) == ["Set aside"] and tab.count(css(".tick")) == 0
  expect tab.texts(css(".tally")) == ["0 of 5 claims"]
  expect tab.texts(css(".checklist li:not(.proved)")) == ["Who wrote it is missing"]
  expect not tab.is_visible("Strike line 12")
  ask(tab, "Who", "wrote Exhibit 1?")
  expect tab.texts(css(".stamp")) == ["Admitted"]
}

test "backing out strikes nothing" {
  tab = open_hearing()
  admit_letter(tab)
  tab.click("Strike line 12")
  tab.press("escape")
  expect line_count(tab) == 18
}

test "an exhibit's return shows in the exchange, the record and the transcript, and costs no point" {
  tab = resume_hearing(letter_admitted + [:strike(at_line(16))])
  ruling = "Restored under Rule 9. With line 22, Exhibit 1 is back in evidence."
  ask(tab, "When", "was Exhibit 1 delivered?")
  expect heard(tab) == ["When was Exhibit 1 delivered?", "October 12, on my lunch break.", ruling]
  expect tab.texts(in_line(23, "p")) == ["Judge Amari: {ruling}"]
  expect tab.texts(css(".placard")) == ["Restored"] and tab.count(css(".placard.won")) == 1
  expect tab.attribute(css(".exchange .rule"), "data-tip")?.contains("restores it") == true
  ask(tab, "When", "was Exhibit 1 delivered?")
  expect heard(tab).last() == "October 12, on my lunch break." and line_count(tab) == 25
  tab.click("Rest your case")
  expect tab.texts(css(".score")) == ["Admitted evidence supports 2 of 5 claims"]
  expect tab.count(css(".setbacks .rule")) == 0
  tab.click("Download the transcript")
  expect tab.downloads()[0].text().contains("  23  Judge Amari: {ruling}\n")
}

test "an exhibit survives when a second witness has proved the same fact" {
  tab = open_hearing()
  admit_letter(tab)
  corroborate_letter(tab)
  strike(tab, 12)
  expect heard(tab)[1].ends_with("withdrawn. Other testimony still shows who wrote the letter.")
  expect tab.texts(css(".stamp")) == ["Admitted"]
  expect tab.texts(css(".fact .citation")) == ["line 10", "line 25", "line 14", "line 16"]
}

test "striking how a witness knows flags the answers that rested on it" {
  tab = open_hearing()
  admit_letter(tab)
  strike(tab, 8)
  expect tab.count(css(".unfounded")) == 4
  ask(tab, "How", "do you recognize Exhibit 1?")
  expect tab.count(css(".unfounded")) == 0
}

test "an answer of “I don't know” isn't flagged as waiting for its basis" {
  tab = resume_hearing([:call(:osei), :ask(:books_how_known)])
  expect tab.is_visible("Strike line 3") and tab.count(css(".unfounded")) == 0
}

// The claims that a warning counts, and what it keeps to itself.

test "the warning leaves out a claim that another exhibit carries, and so does the strike" {
  tab = resume_hearing(letter_foundation + note_foundation + [:offer(:letter), :offer(:note)])
  tab.click("Strike line 12")
  expect tab.has_text(css("dialog"), "Exhibit 1 is set aside. That would cost you 1 claim.")
  tab.click("Move to strike")
  expect tab.texts(css(".tally")) == ["1 of 5 claims"]
  expect tab.attribute(css(".pip.won"), "data-tip") == "The landlord knew about the leak"
}

test "the warning counts a claim that loses its testimony, though no exhibit is set aside" {
  set_time_limit(120s)
  tab = open_hearing()
  admit_every_exhibit(tab)
  tab.click("Story")
  tell_story(tab)
  tab.click("Strike line 95")
  expect tab.is_visible(
    "Without it, nothing shows what the leak ruined. That would cost you 1 claim."
  )
}

test "the warning doesn't give away that the other testimony was read from notes" {
  tab = resume_hearing(receipt_restored_by_notes.filter(it => it is not :strike(_)))
  tab.click("Strike line 14")
  expect tab.is_visible("Other testimony still shows that the receipt was made at the sale.")
}

// What is said on striking an answer that doesn't count at present.

const only_on_delivery =
  "It doesn't count at present, but no other answer says how the letter was delivered."

// Her answer on the delivery, at line 15, is shaken.
fn concede_delivery() -> BrowserTab {
  tab = resume_hearing(letter_before_cross)
  press(tab, ["Pass the witness", "Let it go", "Let it go", "Let it go"])
  tab
}

test "the warning and the judge name the fact that only a shaken answer gives" {
  tab = concede_delivery()
  tab.click("Strike line 15")
  expect tab.is_visible(only_on_delivery)
  tab.click("Move to strike")
  expect said_at(tab, 31)
    == "Judge Amari: Struck under Rule 9. Line 15 is withdrawn. {only_on_delivery}"
}

test "of two shaken answers on a fact, just the second to be struck is the only one" {
  tab = concede_delivery()
  ask(tab, "How", "was Exhibit 1 delivered?")
  expect line_count(tab) == 31
  for number in [15, 31] { strike(tab, number) }
  expect said_at(tab, 33).ends_with("withdrawn. No required fact depends on it.")
  expect said_at(tab, 35).ends_with("withdrawn. {only_on_delivery}")
}

test "the same is said of an answer whose witness's account of how they know is struck" {
  tab = resume_hearing(letter_admitted)
  for number in [8, 14] { strike(tab, number) }
  expect said_at(tab, 22).ends_with("withdrawn. {only_on_delivery}")
}

test "the judge says it on Mr. Pruitt's motion too" {
  tab = resume_hearing(photo_foundation)
  strike(tab, 8)
  press(tab, ["Photo", "Offer it"])
  expect said_at(tab, 20)
    == "Judge Amari: Struck under Rule 8. Line 14 was read from notes. It doesn't count at present, but no other answer says when the photograph was taken."
}
