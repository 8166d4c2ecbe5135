import test_tabs { css }
import ../page_tests/driving { admit_letter, ask, heard, open_hearing, press }

with test_tabs

test "exhibits are numbered in the order in which they're marked, and only once" {
  tab = open_hearing()
  press(tab, ["Receipt", "Mark it", "Mark it"])
  expect heard(tab) == ["The receipt is marked as Exhibit 1."]
  tab.click("Letter")
  expect tab.count(css(".sticker")) == 0
  tab.click("Mark it")
  expect tab.texts(css(".sticker b")) == ["2"]
}

test "showing an unmarked exhibit draws an objection, and doesn't count" {
  tab = open_hearing()
  tab.click("Show Mr. Pruitt")
  expect heard(tab)[2] == "Sustained under Rule 1. The letter has to be marked first."
  expect tab.texts(css(".placard")) == ["Objection!", "Sustained"]
  tab.click("Mark it")
  expect tab.count(css(".placard")) == 0
  tab.click("Offer it")
  expect heard(tab)[2] == "Sustained under Rule 1. Exhibit 1 has not been shown to Mr. Pruitt."
}

test "each witness has to be shown the exhibit" {
  tab = open_hearing()
  tab.click("Mark it")
  expect tab.is_disabled("Show the witness")
  press(tab, ["Call Ms. Tavares", "Show the witness"])
  expect tab.texts(css(".steps .done")) == ["Mark it", "Show the witness"]
  tab.click("Call Mr. Osei")
  expect tab.texts(css(".steps .done")) == ["Mark it"]
}

test "an exhibit can be looked at closely" {
  tab = open_hearing()
  press(tab, ["Note", "Look closer"])
  expect tab.attribute(css("dialog img"), "src") == "/exhibits/note.svg"
  tab.press("escape")
  expect tab.count(css("dialog")) == 0
}

test "a tab is ticked once its exhibit is in, or the whole story has been told" {
  tab = open_hearing()
  ticked = css(`[role="tab"]:has(.tick)`)
  admit_letter(tab)
  tab.click("Story")
  ask(tab, "How", "do you know the bedroom in 3B?")
  ask(tab, "What", "happened to the bed?")
  expect tab.texts(ticked) == ["Letter"]
  ask(tab, "What", "repairs, if any, have been made to the ceiling?")
  expect tab.texts(ticked) == ["Letter", "Story"]
}
