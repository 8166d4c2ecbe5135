// What is said on striking an answer that doesn't count at present.
import test_tabs { BrowserTab }
import ./court/scripts { letter_admitted, letter_before_cross, photo_foundation }
import ./page_tests/driving { ask, line_count, press, resume_hearing, said_at, strike }

with test_tabs

const only_on_delivery =
  "It doesn't count at present, but no other answer says how the letter was delivered."

// Her answer on the delivery, at line 15, is shaken.
fn concede_delivery() -> BrowserTab {
  tab = resume_hearing(letter_before_cross)
  press(tab, ["Pass the witness", "Let it go", "Let it go", "Let it go"])
  tab
}

test "the warning and the judge name the fact that only a shaken answer gives" {
  tab = concede_delivery()
  tab.click("Strike line 15")
  expect tab.is_visible(only_on_delivery)
  tab.click("Move to strike")
  expect said_at(tab, 31)
    == "Judge Amari: Struck under Rule 9. Line 15 is withdrawn. {only_on_delivery}"
}

test "of two shaken answers on a fact, just the second to be struck is the only one" {
  tab = concede_delivery()
  ask(tab, "How", "was Exhibit 1 delivered?")
  expect line_count(tab) == 31
  for number in [15, 31] { strike(tab, number) }
  expect said_at(tab, 33).ends_with("withdrawn. No required fact depends on it.")
  expect said_at(tab, 35).ends_with("withdrawn. {only_on_delivery}")
}

test "the same is said of an answer whose witness's account of how they know is struck" {
  tab = resume_hearing(letter_admitted)
  for number in [8, 14] { strike(tab, number) }
  expect said_at(tab, 22).ends_with("withdrawn. {only_on_delivery}")
}

test "the judge says it on Mr. Pruitt's motion too" {
  tab = resume_hearing(photo_foundation)
  strike(tab, 8)
  press(tab, ["Photo", "Offer it"])
  expect said_at(tab, 20)
    == "Judge Amari: Struck under Rule 8. Line 14 was read from notes. It doesn't count at present, but no other answer says when the photograph was taken."
}
