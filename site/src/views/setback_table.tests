import test_tabs { BrowserTab, css }
import ../court/scripts { photo_foundation }
import ../page_tests/driving { ask, introduce_exhibit, open_hearing, press, resume_hearing, strike }

with test_tabs

test "the table has the opponent's wins, and not his losses or your own strikes" {
  tab = open_hearing()
  tab.click("Photo")
  introduce_exhibit(tab, "Mr. Osei")
  ask(tab, "Who", "took Exhibit 1?")
  ask(tab, "How", "do you know the bedroom in 3B?")
  ask(tab, "When", "was Exhibit 1 taken?")
  ask(tab, "Does", "Exhibit 1 fairly and accurately show what you saw?")
  strike(tab, 15)
  tab.click("Rest your case")
  expect tab.texts(css(".setbacks tbody td")) == [
    "7",
    "Who took Exhibit 1?",
    "Nothing on the record shows how Mr. Osei knows the bedroom.",
    "Rule 4",
    "12",
    "One moment, I have it on a card. Here we are: ‘October 9.’",
    "Line 12 was read from notes. Without it, nothing shows when the photograph was taken.",
    "Rule 8",
  ]
  tab.click("Download the transcript")
  expect tab.downloads()[0].text().contains("   7  You: Who took Exhibit 1?")
}

test "a reinstated reading that Mr. Pruitt strikes as you rest is a point lost under Rule 8" {
  tab = resume_hearing(photo_foundation)
  strike(tab, 14)
  press(tab, ["Reinstate line 14", "Rest your case"])
  expect tab.texts(css(".setbacks tbody td")) == [
    "14",
    "One moment, I have it on a card. Here we are: ‘October 9.’",
    "Line 14 was read from notes. Without it, nothing shows when the photograph was taken.",
    "Rule 8",
  ]
}

// Each offer of the unmarked letter loses a point.
fn rest_after_offers(count: Int) -> BrowserTab {
  tab = open_hearing()
  for _ in 0..count { tab.click("Offer it") }
  tab.click("Rest your case")
  tab
}

fn lines_listed(tab: BrowserTab) -> List<Text> { tab.texts(css(".setbacks tbody td:first-child")) }

test "if no point was lost, a sentence takes the table's place" {
  offers = each(0, 1)
  tab = rest_after_offers(offers)
  expect tab.is_visible("He didn’t win a single objection or motion.") == (offers == 0)
  expect tab.count(css(".setbacks")) == offers
}

test "a few points fit on one page, and the heading of their lines reverses them" {
  tab = rest_after_offers(3)
  expect lines_listed(tab) == ["1", "3", "5"] and not tab.is_visible("Next page")
  tab.click("Line")
  expect lines_listed(tab) == ["5", "3", "1"]
}

test "the twenty-sixth point is on a second page" {
  set_time_limit(120s)
  tab = rest_after_offers(26)
  expect lines_listed(tab) == List.filled_by(25, at => "{2 * at + 1}")
  tab.click("Next page")
  expect tab.texts(css(".setbacks tbody td")) == [
    "51",
    "Your Honor, I offer this letter into evidence.",
    "The letter has to be marked first.",
    "Rule 1",
  ]
}
