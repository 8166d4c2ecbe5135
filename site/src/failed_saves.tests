// What becomes of a hearing when a save fails, and another tab may be saving too.
import test_tabs { BrowserTab, css, open_tab }
import ./court/hearing { Move }
import ./court/scripts { letter_foundation }
import ./driving { line_count, press, resume_hearing, said_at, saved_hearing, strike }

with test_tabs

const letter_admitted: List<Move> = letter_foundation + [:offer(:letter)]

fn call_osei_without_room(tab: BrowserTab) {
  tab.set_storage_full(true)
  tab.click("Call Mr. Osei")
  expect tab.has_text(css("body"), "Your changes couldn't be saved on this device.")
  tab.set_storage_full(false)
}

fn tells_of_change(tab: BrowserTab) -> Bool {
  tab.has_text(css("body"), "The record changed in another tab")
}

test "after a failed save, the hearing that another tab has changed wins" {
  set_time_limit(120s)
  first = resume_hearing(copy letter_admitted)
  second = open_tab("/")
  call_osei_without_room(first)
  second.click("Call Mr. Dudek")
  steps = each(["Strike line 14", "Move to strike"], ["Start over", "Erase the record"])
  if said_at(first, 19) == "You: The tenant calls Walter Osei." { press(first, steps) }
  expect tells_of_change(first)
  for tab in [first, second, open_tab("/")] {
    expect line_count(tab) == 19 and said_at(tab, 19) == "You: The tenant calls Ray Dudek."
  }

  first.click("Call Ms. Halloran")
  expect first.stored(:local, "hearing")
    == saved_hearing(letter_admitted + [:call(:dudek), :call(:halloran)])
}

test "a strike or Start over that was chosen on the unsaved record is called off" {
  set_time_limit(120s)
  (control, yes) = each(("Strike line 14", "Move to strike"), ("Start over", "Erase the record"))
  tab = resume_hearing(copy letter_admitted)
  call_osei_without_room(tab)
  tab.click(control)
  newer = saved_hearing(letter_admitted + [:call(:dudek)])
  tab.store(:local, "hearing", newer, is_heard: each(true, false))
  tab.click(yes)
  expect tab.stored(:local, "hearing") == newer and tells_of_change(tab)
  expect line_count(tab) == 19 and said_at(tab, 19) == "You: The tenant calls Ray Dudek."
}

test "if the other tab has changed nothing, the unsaved move is saved with the next" {
  set_time_limit(120s)
  first = resume_hearing(copy letter_admitted)
  second = open_tab("/")
  call_osei_without_room(first)
  strike(first, 14)
  expect not tells_of_change(first)
  for tab in [first, second, open_tab("/")] {
    expect line_count(tab) == 21 and said_at(tab, 19) == "You: The tenant calls Walter Osei."
  }
}
