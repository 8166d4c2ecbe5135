// Steps that the page tests share.
import test_tabs { BrowserTab, css, open_tab }

pub fn open_hearing() -> BrowserTab {
  tab = open_tab("/")
  tab.click("Begin the hearing")
  tab
}

// The words of the latest exchange.
pub fn heard(tab: BrowserTab) -> List<Text> { tab.texts(css(".exchange .words")) }

pub fn ask(tab: BrowserTab, opening: Str, ending: Str) {
  tab.click(opening)
  tab.click(ending)
  tab.click("Ask")
}

// Calls a witness, marks the exhibit in hand and shows it round. That takes six lines.
pub fn introduce_exhibit(tab: BrowserTab, witness: Str) {
  tab.click("Call {witness}")
  for step in ["Mark it", "Show Mr. Pruitt", "Show the witness"] { tab.click(step) }
}

// At the start of a hearing, this puts answers at lines 8, 10, 12, 14 and 16.
pub fn admit_letter(tab: BrowserTab) {
  introduce_exhibit(tab, "Ms. Tavares")
  ask(tab, "How", "do you recognize Exhibit 1?")
  ask(tab, "What", "is Exhibit 1?")
  ask(tab, "Who", "wrote Exhibit 1?")
  ask(tab, "How", "was Exhibit 1 delivered?")
  ask(tab, "When", "was Exhibit 1 delivered?")
  tab.click("Offer it")
}
