import test_tabs { css }
import ../court/scripts { letter_crossed }
import ../court/wandering { beginnings }
import ../page_tests/driving {
  admit_letter, ask, lapses_listed, open_with_cross, press, resume_hearing, said_at, strike,
  why_the_office,
}

with test_tabs

test "the table has each lapse with its line, its remedy and its rule" {
  tab = resume_hearing(letter_crossed + [:rest])
  expect tab.texts(css(".lapses tbody td")) == [
    "22",
    "Lost objection: Leading You never handed the letter to Mr. Crane, did you?",
    "Let it go. No objection would have been sustained.",
    "Rule 11",
    "23",
    "Unexplained concession No, I didn’t. I only got as far as the front desk.",
    "Ask Ms. Tavares “What was your reason for delivering Exhibit 1 the way you did?”",
    "Rule 11",
  ]
  expect tab.texts(css(".foundation:first-child .unproved .label"))
    == ["How it was delivered", "Its explanation on redirect"]
}

test "only a hearing with cross-examination is told that it had no lapses" {
  beginning = each(beginnings)
  tab = resume_hearing(beginning + [:rest])
  expect tab.is_visible("You missed no objection, lost none, and left no concession unexplained.")
    == (beginning == [:allow_cross])
  expect not tab.has_text(css("main"), "Its explanation on redirect")
}

test "an explanation that doesn't count is a lapse, until the witness says again how they know" {
  set_time_limit(120s)
  all_clear = "You missed no objection, lost none, and left no concession unexplained."
  tab = open_with_cross()
  admit_letter(tab)
  press(tab, ["Pass the witness", "Let it go", "Guess or hearsay", "Beyond the direct"])
  ask(tab, "What", why_the_office)
  expect said_at(tab, 30).contains("My lease names the office")
  strike(tab, 9)
  tab.click("Rest your case")
  expect not tab.is_visible(all_clear)
  expect tab.texts(css(".lapses tbody td")) == [
    "22",
    "Explanation doesn't count No, I didn’t. I only got as far as the front desk.",
    "Ask Ms. Tavares “How do you recognize Exhibit 1?”",
    "Rule 4",
  ]
  tab.click("Reopen the hearing")
  ask(tab, "How", "do you recognize Exhibit 1?")
  expect said_at(tab, 36) == "You: How do you recognize Exhibit 1?"
  expect said_at(tab, 38)
    == "Judge Amari: Restored under Rule 9. With line 37, Exhibit 1 is back in evidence."
  tab.click("Rest your case")
  expect tab.texts(css(".score")) == ["Admitted evidence supports 2 of 5 claims"]
  expect tab.is_visible(all_clear)
}

test "an explanation about the repairs stops counting with her account of the bedroom" {
  set_time_limit(120s)
  tab = open_with_cross()
  press(tab, ["Story", "Call Ms. Tavares"])
  ask(tab, "How", "do you know the bedroom in 3B?")
  ask(tab, "What", "repairs, if any, have been made to the ceiling?")
  press(tab, ["Pass the witness", "Let it go"])
  ask(tab, "How", "can you tell about repairs, when you are out all day?")
  strike(tab, 4)
  expect said_at(tab, 15).ends_with("Without it, nothing shows that no repair was made.")
  tab.click("Rest your case")
  expect lapses_listed(tab) == ["9 Explanation doesn't count, Rule 4"]
  expect tab.texts(css(".lapses tbody td"))[2]
    == "Ask Ms. Tavares “How do you know the bedroom in 3B?”"
}
