import test_tabs { css, open_tab }
import ./driving { heard, open_hearing }

with test_tabs

test "the first screen prints the rules, and what each claim needs" {
  tab = open_tab("/")
  expect tab.count(css(".rules li")) == 10
  expect tab.texts(css(".rules h3"))[1] == "Rule 2. Leading questions"
  expect tab.texts(css(".claims small")) == [
    "Needs the photograph.",
    "Needs the letter.",
    "Needs the letter or the note.",
    "Needs the note, and testimony to show that no repair was made.",
    "Needs the receipt, and testimony to show what the leak ruined.",
  ]
}

test "a witness who is called takes the stand, and is still there after a reload" {
  tab = open_hearing()
  expect tab.count(css(".scene .witness")) == 0
  tab.click("Call Ms. Tavares")
  tab.click("Call Mr. Osei")
  tab.reload()
  expect heard(tab) == ["The tenant calls Walter Osei."]
  expect tab.attribute(css(".scene .witness"), "href") == "/people/osei.svg"
}

test "the hearing goes on when the browser can't save it" {
  tab = open_hearing()
  tab.set_storage_full(true)
  tab.click("Call Mr. Osei")
  expect heard(tab) == ["The tenant calls Walter Osei."]
}
