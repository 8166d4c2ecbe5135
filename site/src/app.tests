import test_tabs { css, open_tab }

with test_tabs

test "the first screen prints the rules, and what each claim needs" {
  tab = open_tab("/")
  expect tab.count(css(".rules li")) == 10
  expect tab.texts(css(".rules h3"))[1] == "Rule 2. Leading questions"
  expect tab.texts(css(".claims small")) == [
    "Needs the photograph.",
    "Needs the letter.",
    "Needs the letter or the note.",
    "Needs the note, and testimony to show that no repair was made.",
    "Needs the receipt, and testimony to show what the leak ruined.",
  ]
}
