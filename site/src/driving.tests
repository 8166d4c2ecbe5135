// Steps that the page tests share.
import json
import test_tabs { BrowserTab, css, open_tab }
import ./court/hearing { Move }
import ./saves { current_edition }

pub fn open_hearing() -> BrowserTab {
  tab = open_tab("/")
  tab.click("Begin the hearing")
  tab
}

// Opens a saved hearing, in which these moves have been made.
pub fn resume_hearing(moves: List<Move>) -> BrowserTab {
  tab = open_tab("/")
  tab.store(:local, "hearing", saved_hearing(moves))
  tab
}

pub fn saved_hearing(moves: List<Move>) -> Text {
  "\{\"edition\":{current_edition}," + `"has_begun":true,"moves":` + json.encode(moves) + "}"
}

// The words of the latest exchange.
pub fn heard(tab: BrowserTab) -> List<Text> { tab.texts(css(".exchange .words")) }

pub fn ask(tab: BrowserTab, opening: Str, ending: Str) {
  tab.click(opening)
  tab.click(ending)
  tab.click("Ask")
}

// Calls a witness, marks the exhibit in hand and shows it round. That takes six lines.
pub fn introduce_exhibit(tab: BrowserTab, witness: Str) {
  tab.click("Call {witness}")
  for step in ["Mark it", "Show Mr. Pruitt", "Show the witness"] { tab.click(step) }
}

// At the start of a hearing, this puts answers at lines 8, 10, 12, 14 and 16.
pub fn admit_letter(tab: BrowserTab) {
  introduce_exhibit(tab, "Ms. Tavares")
  ask(tab, "How", "do you recognize Exhibit 1?")
  ask(tab, "What", "is Exhibit 1?")
  ask(tab, "Who", "wrote Exhibit 1?")
  ask(tab, "How", "was Exhibit 1 delivered?")
  ask(tab, "When", "was Exhibit 1 delivered?")
  tab.click("Offer it")
}

// The three below go on from `admit_letter`, in this order.
pub fn admit_photograph(tab: BrowserTab) {
  tab.click("Photo")
  introduce_exhibit(tab, "Mr. Osei")
  ask(tab, "How", "do you know the bedroom in 3B?")
  ask(tab, "What", "does Exhibit 2 show?")
  ask(tab, "Who", "took Exhibit 2?")
  ask(tab, "How", "does Exhibit 2 compare with what you saw?")

  // His first answer is read from a card, and is struck at the first offer.
  for _ in 0..2 {
    ask(tab, "When", "was Exhibit 2 taken?")
    tab.click("Offer it")
  }
}

pub fn admit_receipt(tab: BrowserTab) {
  tab.click("Receipt")
  introduce_exhibit(tab, "Ms. Halloran")
  ask(tab, "How", "do you know about the sale of the bed?")
  ask(tab, "What", "is Exhibit 3?")
  ask(tab, "Who", "made Exhibit 3?")
  for _ in 0..2 { ask(tab, "When", "was Exhibit 3 made?") }
  ask(tab, "How", "do you know the store’s records?")
  ask(tab, "What", "is the store’s practice for receipts like Exhibit 3?")
  tab.click("Offer it")
}

pub fn admit_note(tab: BrowserTab) {
  tab.click("Note")
  introduce_exhibit(tab, "Mr. Dudek")
  ask(tab, "How", "do you know the handwriting on Exhibit 4, if you do?")
  ask(tab, "Who", "wrote Exhibit 4?")
  tab.click("Call Ms. Tavares")
  tab.click("Show the witness")
  ask(tab, "How", "do you recognize Exhibit 4?")
  ask(tab, "What", "is Exhibit 4?")
  ask(tab, "How", "was Exhibit 4 delivered?")
  ask(tab, "When", "was Exhibit 4 delivered?")
  tab.click("Offer it")
}

pub fn admit_every_exhibit(tab: BrowserTab) {
  admit_letter(tab)
  admit_photograph(tab)
  admit_receipt(tab)
  admit_note(tab)
}

// With the story in hand, this draws out the testimony that the claims need.
pub fn tell_story(tab: BrowserTab) {
  ask(tab, "How", "do you know the bedroom in 3B?")
  ask(tab, "What", "repairs, if any, have been made to the ceiling?")
  ask(tab, "What", "happened to the bed?")
}

pub fn open_with_cross() -> BrowserTab {
  tab = open_tab("/")
  tab.click("Begin with cross-examination")
  tab
}

pub fn press(tab: BrowserTab, controls: [Str]) {
  for control in controls { tab.click(control) }
}

pub fn strike(tab: BrowserTab, number: Int) {
  press(tab, ["Strike line {number}", "Move to strike"])
}

pub fn line_count(tab: BrowserTab) -> Int { tab.count(css(".line")) }

// All that is said at a line of the record, numbered as people count.
pub fn said_at(tab: BrowserTab, number: Int) -> Text {
  tab.texts(css("#line-{number - 1} p")).join(" ")
}
