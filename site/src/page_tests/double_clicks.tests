// A double click makes at most one move.
import test_tabs { css, open_tab }
import ../court/scripts { at_line, letter_challenged, letter_foundation, photo_foundation }
import ./driving { heard, line_count, open_hearing, press, resume_hearing, saved_hearing }

with test_tabs

test "a double click loses one point, and two separate presses lose two" {
  set_time_limit(120s)
  tab = open_hearing()
  tab.click("Call Ms. Tavares")
  tab.double_click("Show Mr. Pruitt")
  expect line_count(tab) == 3
  press(tab, ["Mark it", "Show Mr. Pruitt", "Show the witness"])
  tab.double_click("Offer it")
  expect line_count(tab) == 10
  tab.click("Offer it")
  expect line_count(tab) == 12
  tab.click("Rest your case")
  expect tab.texts(css(".setbacks tbody td:first-child")) == ["2", "9", "11"]
}

test "an unmarked exhibit is shown to the witness once for a double click, and for each key" {
  tab = resume_hearing([:call(:tavares)])
  tab.double_click("Show the witness")
  expect line_count(tab) == 3
  for _ in 0..2 { tab.press_in("Show the witness", "enter") }
  expect line_count(tab) == 7
}

test "a double click marks an exhibit once" {
  tab = open_hearing()
  tab.click("Receipt")
  tab.double_click("Mark it")
  expect heard(tab) == ["The receipt is marked as Exhibit 1."] and line_count(tab) == 1
}

test "a double click meets one question, and not the next as well" {
  tab = resume_hearing(letter_challenged)
  tab.double_click(each("Let it go", "Leading"))
  expect tab.texts(css(".floor q")) == ["The receptionist probably lost it, didn’t she?"]
}

test "a double click reinstates one answer, and doesn't go on to strike it" {
  tab = resume_hearing(letter_foundation + [:strike(at_line(12)), :strike(at_line(14))])
  tab.double_click("Reinstate line 14")
  expect line_count(tab) == 22 and tab.count(css("dialog")) == 0
}

test "the second half of a double click doesn't make the move that was called off for the first" {
  tab = resume_hearing(letter_foundation)
  newer = saved_hearing(photo_foundation)
  tab.store(:local, "hearing", newer, is_heard: false)
  tab.double_click("Call Mr. Dudek")
  expect tab.stored(:local, "hearing") == newer
}

test "nor does it replace a save that the first half has only just warned of" {
  tab = open_tab("/")
  tab.store(:local, "hearing", "not a hearing", is_heard: false)
  tab.double_click(
    each("Begin the hearing", "Begin with cross-examination", "Go to the hearing room")
  )
  expect tab.stored(:local, "hearing") == "not a hearing"
}
