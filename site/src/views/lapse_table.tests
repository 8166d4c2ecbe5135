import test_tabs { css }
import ../court/scripts { letter_crossed }
import ../court/wandering { beginnings }
import ../page_tests/driving { resume_hearing }

with test_tabs

test "the table has each lapse with its line, its remedy and its rule" {
  tab = resume_hearing(letter_crossed + [:rest])
  expect tab.texts(css(".lapses tbody td")) == [
    "22",
    "Lost objection: Leading You never handed the letter to Mr. Crane, did you?",
    "Let it go. No objection would have been sustained.",
    "Rule 11",
    "23",
    "Unexplained concession No, I didn’t. I only got as far as the front desk.",
    "Ask Ms. Tavares “What was your reason for delivering Exhibit 1 the way you did?”",
    "Rule 11",
  ]
  expect tab.texts(css(".foundation:first-child .unproved .label"))
    == ["How it was delivered", "Its explanation on redirect"]
}

test "only a hearing with cross-examination is told that it had no lapses" {
  beginning = each(beginnings)
  tab = resume_hearing(beginning + [:rest])
  expect tab.is_visible("You missed no objection, lost none, and left no concession unexplained.")
    == (beginning == [:allow_cross])
  expect not tab.has_text(css("main"), "Its explanation on redirect")
}
