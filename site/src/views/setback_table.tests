import test_tabs { css }
import ../driving { ask, introduce_exhibit, open_hearing }

test "the table has the opponent's wins, and not his losses or your own strikes" with test_tabs {
  tab = open_hearing()
  tab.click("Photo")
  introduce_exhibit(tab, "Mr. Osei")
  ask(tab, "Who", "took Exhibit 1?")
  ask(tab, "How", "do you know the bedroom in 3B?")
  ask(tab, "When", "was Exhibit 1 taken?")
  ask(tab, "Does", "Exhibit 1 fairly and accurately show what you saw?")
  for step in ["Strike line 15", "Move to strike", "Rest your case"] { tab.click(step) }
  expect tab.texts(css(".setbacks tbody td")) == [
    "7",
    "Who took Exhibit 1?",
    "Nothing on the record shows how Mr. Osei knows the bedroom.",
    "Rule 4",
    "12",
    "One moment, I have it on a card. Here we are: ‘October 9.’",
    "Line 12 was read from notes. Without it, nothing shows when the photograph was taken.",
    "Rule 8",
  ]
  tab.click("Download the transcript")
  expect tab.downloads()[0].text().contains("   7  You: Who took Exhibit 1?")
}
