// Steps that the page tests share. They number lines from 1, as the page does.
import json
import test_tabs { BrowserTab, css, open_blank_tab, open_tab }
import ../court/hearing { Move }
import ../court/scripts { at_line }
import ../saves { current_edition }

pub fn open_hearing() -> BrowserTab {
  tab = open_tab("/")
  tab.click("Begin the hearing")
  tab
}

pub fn open_with_cross() -> BrowserTab {
  tab = open_tab("/")
  tab.click("Begin with cross-examination")
  tab
}

// Opens a saved hearing, in which these moves have been made.
pub fn resume_hearing(moves: List<Move>) -> BrowserTab {
  tab = open_tab("/")
  tab.store(:local, "hearing", saved_hearing(moves))
  tab
}

pub fn saved_hearing(moves: List<Move>) -> Text {
  "\{\"edition\":{current_edition}," + `"has_begun":true,"moves":` + json.encode(moves) + "}"
}

const edition_notice = "Your saved hearing is from another edition of this exercise, and can't be reopened. Beginning will replace it."
const unreadable_notice = "Your saved hearing can't be read. Beginning will replace it."

// Saves that can't be reopened, each with the notice that it gets.
pub const lost_saves: List<(Text, Text)> = [
  (`{"has_begun":true,"moves":[{"call":"osei"},{"mark":"letter"}]}`, edition_notice),
  (`{"edition":900,"has_begun":true,"moves":[{"call":"crane"}]}`, edition_notice),
  ("not a hearing", unreadable_notice),
]

// Opens the page for the first time, with this text already in storage.
pub fn open_with_save(save: Str?) -> BrowserTab {
  tab = open_blank_tab()
  tab.store(:local, "hearing", save)
  tab.visit("/")
  tab
}

pub fn notices(tab: BrowserTab) -> List<Text> { tab.texts(css(".notice")) }

pub fn press(tab: BrowserTab, controls: [Str]) {
  for control in controls { tab.click(control) }
}

pub fn ask(tab: BrowserTab, opening: Str, ending: Str) { press(tab, [opening, ending, "Ask"]) }

pub fn strike(tab: BrowserTab, number: Int) {
  press(tab, ["Strike line {number}", "Move to strike"])
}

pub fn line_count(tab: BrowserTab) -> Int { tab.count(css(".line")) }

// What matches a selector within one line of the record.
pub fn in_line(number: Int, selector: Str) -> Text { css("#line-{at_line(number)} {selector}") }

// All that is said at a line of the record.
pub fn said_at(tab: BrowserTab, number: Int) -> Text { tab.texts(in_line(number, "p")).join(" ") }

// The words of the latest exchange.
pub fn heard(tab: BrowserTab) -> List<Text> { tab.texts(css(".exchange .words")) }

// Whether a control can be focused and pressed, but says that it will do nothing.
pub fn is_held(tab: BrowserTab, control: Str) -> Bool {
  tab.attribute(control, "aria-disabled") == "true"
}

pub fn tells_of_change(tab: BrowserTab) -> Bool {
  tab.has_text(css("body"), "The record changed in another tab")
}

// The line, the kind and the rule of each lapse in the debrief.
pub fn lapses_listed(tab: BrowserTab) -> List<Text> {
  (kinds, rules) = (tab.texts(css(".lapses b")), tab.texts(css(".lapses .rule")))
  var listed = List<Text>()
  for at, number in tab.texts(css(".lapses tbody td:first-child")) {
    listed.push("{number} {kinds[at]}, {rules[at]}")
  }

  listed
}

// Calls a witness, marks the exhibit in hand and shows it round. That takes six lines.
pub fn introduce_exhibit(tab: BrowserTab, witness: Str) {
  tab.click("Call {witness}")
  press(tab, ["Mark it", "Show Mr. Pruitt", "Show the witness"])
}

// At the start of a hearing, this puts answers at lines 8, 10, 12, 14 and 16.
pub fn admit_letter(tab: BrowserTab) {
  introduce_exhibit(tab, "Ms. Tavares")
  ask(tab, "How", "do you recognize Exhibit 1?")
  ask(tab, "What", "is Exhibit 1?")
  ask(tab, "Who", "wrote Exhibit 1?")
  ask(tab, "How", "was Exhibit 1 delivered?")
  ask(tab, "When", "was Exhibit 1 delivered?")
  tab.click("Offer it")
}

// The three below go on from `admit_letter`, in this order.
pub fn admit_photograph(tab: BrowserTab) {
  tab.click("Photo")
  introduce_exhibit(tab, "Mr. Osei")
  ask(tab, "How", "do you know the bedroom in 3B?")
  ask(tab, "What", "does Exhibit 2 show?")
  ask(tab, "Who", "took Exhibit 2?")
  ask(tab, "How", "does Exhibit 2 compare with what you saw?")

  // His first answer is read from a card, and is struck at the first offer.
  for _ in 0..2 {
    ask(tab, "When", "was Exhibit 2 taken?")
    tab.click("Offer it")
  }
}

pub fn admit_receipt(tab: BrowserTab) {
  tab.click("Receipt")
  introduce_exhibit(tab, "Ms. Halloran")
  ask(tab, "How", "do you know about the sale of the bed?")
  ask(tab, "What", "is Exhibit 3?")
  ask(tab, "Who", "made Exhibit 3?")
  for _ in 0..2 { ask(tab, "When", "was Exhibit 3 made?") }
  ask(tab, "How", "do you know the store’s records?")
  ask(tab, "What", "is the store’s practice for receipts like Exhibit 3?")
  tab.click("Offer it")
}

pub fn admit_note(tab: BrowserTab) {
  tab.click("Note")
  introduce_exhibit(tab, "Mr. Dudek")
  ask(tab, "How", "do you know the handwriting on Exhibit 4, if you do?")
  ask(tab, "Who", "wrote Exhibit 4?")
  press(tab, ["Call Ms. Tavares", "Show the witness"])
  ask(tab, "How", "do you recognize Exhibit 4?")
  ask(tab, "What", "is Exhibit 4?")
  ask(tab, "How", "was Exhibit 4 delivered?")
  ask(tab, "When", "was Exhibit 4 delivered?")
  tab.click("Offer it")
}

pub fn admit_every_exhibit(tab: BrowserTab) {
  admit_letter(tab)
  admit_photograph(tab)
  admit_receipt(tab)
  admit_note(tab)
}

// With the story in hand, this draws out the testimony that the claims need.
pub fn tell_story(tab: BrowserTab) {
  ask(tab, "How", "do you know the bedroom in 3B?")
  ask(tab, "What", "repairs, if any, have been made to the ceiling?")
  ask(tab, "What", "happened to the bed?")
}

// After `admit_letter`, Mr. Osei says how he knows it at line 23, and who wrote it at line 25.
pub fn corroborate_letter(tab: BrowserTab) {
  press(tab, ["Call Mr. Osei", "Show the witness"])
  ask(tab, "How", "do you recognize Exhibit 1?")
  ask(tab, "Who", "wrote Exhibit 1?")
}

// The ending of the open question that explains Ms. Tavares's concession about the letter.
pub const why_the_office = "was your reason for delivering Exhibit 1 the way you did?"
