import test_tabs { BrowserTab, css }
import ../court/scripts { letter_crossed, photo_foundation }
import ../court/wandering { beginnings }
import ../page_tests/driving {
  admit_letter, ask, introduce_exhibit, lapses_listed, open_hearing, open_with_cross, press,
  resume_hearing, said_at, strike, why_the_office,
}

with test_tabs

// The points lost.

test "the table has the opponent's wins, and not his losses or your own strikes" {
  tab = open_hearing()
  tab.click("Photo")
  introduce_exhibit(tab, "Mr. Osei")
  ask(tab, "Who", "took Exhibit 1?")
  ask(tab, "How", "do you know the bedroom in 3B?")
  ask(tab, "When", "was Exhibit 1 taken?")
  ask(tab, "Does", "Exhibit 1 fairly and accurately show what you saw?")
  strike(tab, 15)
  tab.click("Rest your case")
  expect tab.texts(css(".setbacks tbody td")) == [
    "7",
    "Who took Exhibit 1?",
    "Nothing on the record shows how Mr. Osei knows the bedroom.",
    "Rule 4",
    "12",
    "One moment, I have it on a card. Here we are: ‘October 9.’",
    "Line 12 was read from notes. Without it, nothing shows when the photograph was taken.",
    "Rule 8",
  ]
  tab.click("Download the transcript")
  expect tab.downloads()[0].text().contains("   7  You: Who took Exhibit 1?")
}

test "a reinstated reading that Mr. Pruitt strikes as you rest is a point lost under Rule 8" {
  tab = resume_hearing(photo_foundation)
  strike(tab, 14)
  press(tab, ["Reinstate line 14", "Rest your case"])
  expect tab.texts(css(".setbacks tbody td")) == [
    "14",
    "One moment, I have it on a card. Here we are: ‘October 9.’",
    "Line 14 was read from notes. Without it, nothing shows when the photograph was taken.",
    "Rule 8",
  ]
}

// Each offer of the unmarked letter loses a point.
fn rest_after_offers(count: Int) -> BrowserTab {
  tab = open_hearing()
  for _ in 0..count { tab.click("Offer it") }
  tab.click("Rest your case")
  tab
}

fn lines_listed(tab: BrowserTab) -> List<Text> { tab.texts(css(".setbacks tbody td:first-child")) }

test "if no point was lost, a sentence takes the table's place" {
  offers = each(0, 1)
  tab = rest_after_offers(offers)
  expect tab.is_visible("He didn’t win a single objection or motion.") == (offers == 0)
  expect tab.count(css(".setbacks")) == offers
}

test "a few points fit on one page, and the heading of their lines reverses them" {
  tab = rest_after_offers(3)
  expect lines_listed(tab) == ["1", "3", "5"] and not tab.is_visible("Next page")
  tab.click("Line")
  expect lines_listed(tab) == ["5", "3", "1"]
}

test "the twenty-sixth point is on a second page" {
  set_time_limit(120s)
  tab = rest_after_offers(26)
  expect lines_listed(tab) == List.filled_by(25, at => "{2 * at + 1}")
  tab.click("Next page")
  expect tab.texts(css(".setbacks tbody td")) == [
    "51",
    "Your Honor, I offer this letter into evidence.",
    "The letter has to be marked first.",
    "Rule 1",
  ]
}

// The lapses.

test "the table has each lapse with its line, its remedy and its rule" {
  tab = resume_hearing(letter_crossed + [:rest])
  expect tab.texts(css(".lapses tbody td")) == [
    "22",
    "Lost objection: Leading You never handed the letter to Mr. Crane, did you?",
    "Let it go. No objection would have been sustained.",
    "Rule 11",
    "23",
    "Unexplained concession No, I didn’t. I only got as far as the front desk.",
    "Ask Ms. Tavares “What was your reason for delivering Exhibit 1 the way you did?”",
    "Rule 11",
  ]
  expect tab.texts(css(".foundation:first-child .unproved .label"))
    == ["How it was delivered", "Its explanation on redirect"]
}

test "only a hearing with cross-examination is told that it had no lapses" {
  beginning = each(beginnings)
  tab = resume_hearing(beginning + [:rest])
  expect tab.is_visible("You missed no objection, lost none, and left no concession unexplained.")
    == (beginning == [:allow_cross])
  expect not tab.has_text(css("main"), "Its explanation on redirect")
}

test "an explanation that doesn't count is a lapse, until the witness says again how they know" {
  set_time_limit(120s)
  all_clear = "You missed no objection, lost none, and left no concession unexplained."
  tab = open_with_cross()
  admit_letter(tab)
  press(tab, ["Pass the witness", "Let it go", "Guess or hearsay", "Beyond the direct"])
  ask(tab, "What", why_the_office)
  expect said_at(tab, 30).contains("My lease names the office")
  strike(tab, 9)
  tab.click("Rest your case")
  expect not tab.is_visible(all_clear)
  expect tab.texts(css(".lapses tbody td")) == [
    "22",
    "Explanation doesn't count No, I didn’t. I only got as far as the front desk.",
    "Ask Ms. Tavares “How do you recognize Exhibit 1?”",
    "Rule 4",
  ]
  tab.click("Reopen the hearing")
  ask(tab, "How", "do you recognize Exhibit 1?")
  expect said_at(tab, 36) == "You: How do you recognize Exhibit 1?"
  expect said_at(tab, 38)
    == "Judge Amari: Restored under Rule 9. With line 37, Exhibit 1 is back in evidence."
  tab.click("Rest your case")
  expect tab.texts(css(".score")) == ["Admitted evidence supports 2 of 5 claims"]
  expect tab.is_visible(all_clear)
}

test "an explanation about the repairs stops counting with her account of the bedroom" {
  set_time_limit(120s)
  tab = open_with_cross()
  press(tab, ["Story", "Call Ms. Tavares"])
  ask(tab, "How", "do you know the bedroom in 3B?")
  ask(tab, "What", "repairs, if any, have been made to the ceiling?")
  press(tab, ["Pass the witness", "Let it go"])
  ask(tab, "How", "can you tell about repairs, when you are out all day?")
  strike(tab, 4)
  expect said_at(tab, 15).ends_with("Without it, nothing shows that no repair was made.")
  tab.click("Rest your case")
  expect lapses_listed(tab) == ["9 Explanation doesn't count, Rule 4"]
  expect tab.texts(css(".lapses tbody td"))[2]
    == "Ask Ms. Tavares “How do you know the bedroom in 3B?”"
}
