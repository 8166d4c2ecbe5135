// Whose hearing wins when two tabs are open. two_tabs_model.tests has generated mixes of these.
import test_tabs { BrowserTab, css, open_tab, wait }
import ../court/hearing { Move }
import ../court/scripts {
  at_line, letter_admitted, letter_challenged, letter_foundation, note_foundation, photo_foundation,
}
import ./driving {
  admit_letter, heard, line_count, lost_saves, notices, open_hearing, open_with_save, press,
  resume_hearing, said_at, saved_hearing, strike, tells_of_change,
}

with test_tabs

test "two tabs share one hearing, and a move that both make is made once" {
  first = open_hearing()
  second = open_tab("/")
  first.click("Call Mr. Osei")
  second.click("Call Mr. Osei")
  second.click("Mark it")
  expect heard(first) == ["The letter is marked as Exhibit 1."]
  expect line_count(first) == 2 and line_count(second) == 2
}

test "once the hearing is replaced, nothing that was picked from the old one still shows" {
  set_time_limit(120s)
  (ending, pick) =
    each<(List<Move>, Text)>(([], "Go to line #"), ([:rest], "Suppose line # were struck"))
  tab = resume_hearing(letter_foundation + ending)
  tab.click(pick.replace("#", each("8", "16")))

  // This one is just as long, and has answers on the same lines.
  other = photo_foundation.map(it => if it == :ask(:photo_when) { Move.ask(:bed_what) } else { it })
  tab.store(:local, "hearing", saved_hearing(other + ending))
  picked = css(`.followed, .fallen, [aria-pressed="true"]`)
  shown = (tab.texts(picked), tab.texts(css("main")))
  tab.reload()
  expect shown == (tab.texts(picked), tab.texts(css("main")))
}

test "a line that was supposed struck in one hearing isn't in the next" {
  tab = resume_hearing(letter_admitted + [:rest])
  tab.click("Suppose line 12 were struck")
  tab.store(:local, "hearing", saved_hearing(note_foundation + [:offer(:note), :rest]))
  expect tab.texts(css(".claim.supported h3")) == ["The landlord knew about the leak"]
}

// A choice holds only for the record that the lawyer saw.

test "no control changes a hearing that the lawyer hasn't seen" {
  set_time_limit(120s)
  (ending, steps) = each<(List<Move>, List<Text>)>(
    ([], ["Call Mr. Dudek"]),
    ([], ["Note", "Mark it"]),
    ([], ["Note", "Show Mr. Pruitt"]),
    ([], ["Note", "Show the witness"]),
    ([], ["Who", "wrote Exhibit 1?", "Ask"]),
    ([], ["Offer it"]),
    ([], ["Strike line 12", "Move to strike"]),
    ([], ["Rest your case"]),
    ([], ["Start over", "Erase the record"]),
    ([:rest], ["Reopen the hearing"]),
  )
  tab = resume_hearing(letter_foundation + ending)
  newer = saved_hearing(photo_foundation + ending)
  tab.store(:local, "hearing", newer, is_heard: false)
  press(tab, steps)
  expect tab.stored(:local, "hearing") == newer
  expect tells_of_change(tab)
  expect tab.count(css(`[data-tip*="with my own camera"]`)) == 1
    or tab.has_text(css(".lines"), "with my own camera")
}

test "a yes covers only the record that the lawyer was asked about" {
  (control, yes) = each(("Strike line 12", "Move to strike"), ("Start over", "Erase the record"))
  tab = resume_hearing(letter_foundation)
  tab.click(control)
  open_tab("/").click("Offer it")
  tab.click(yes)
  expect tab.stored(:local, "hearing") == saved_hearing(letter_admitted)
}

test "nothing is erased if another tab has changed the record meanwhile" {
  first = open_hearing()
  press(first, ["Call Mr. Osei", "Start over"])
  second = open_tab("/")
  second.click("Call Mr. Dudek")
  first.click("Erase the record")
  expect first.is_visible("The record changed in another tab, so nothing was erased.")
  expect line_count(first) == 2 and line_count(second) == 2
}

test "nothing is struck if another tab has changed the record meanwhile" {
  tab = open_hearing()
  admit_letter(tab)
  tab.click("Strike line 12")
  open_tab("/").click("Call Mr. Osei")
  tab.click("Move to strike")
  expect tab.is_visible("The record changed in another tab, so nothing was struck.")
  expect line_count(tab) == 19
}

test "nothing is struck from a newer hearing that this tab hasn't heard of" {
  tab = resume_hearing(letter_foundation)
  tab.click("Strike line 12")
  tab.store(:local, "hearing", saved_hearing(photo_foundation), is_heard: false)
  tab.click("Move to strike")
  expect tab.texts(css("del")) == []
  expect tab.is_visible("The record changed in another tab, so nothing was struck.")
}

test "nothing is reinstated in a newer hearing that this tab hasn't heard of" {
  tab = resume_hearing(letter_foundation + [:strike(at_line(14))])
  newer = saved_hearing(photo_foundation + [:strike(at_line(14))])
  tab.store(:local, "hearing", newer, is_heard: false)
  tab.click("Reinstate line 14")
  expect tab.stored(:local, "hearing") == newer
  expect tells_of_change(tab)
}

test "a choice made at one of his questions isn't applied to the next, which another tab has reached" {
  tab = resume_hearing(letter_challenged)
  newer = saved_hearing(letter_challenged + [:let_go])
  tab.store(:local, "hearing", newer, is_heard: false)
  tab.click(each("Let it go", "Leading"))
  expect tab.stored(:local, "hearing") == newer
  expect tells_of_change(tab)
}

test "a save that can't be reopened isn't replaced by a tab that hasn't given notice of it" {
  set_time_limit(120s)
  (save, notice) = each(lost_saves)
  steps = each<List<Text>>(
    ["Begin the hearing"],
    ["Begin with cross-examination"],
    ["Call Mr. Osei"],
    ["Start over", "Erase the record"],
  )
  tab = if steps[0].starts_with("Begin") { open_tab("/") } else { open_hearing() }
  tab.store(:local, "hearing", save, is_heard: false)
  press(tab, steps)
  expect notices(tab) == [notice] and tab.stored(:local, "hearing") == save
  expect tells_of_change(tab)
}

// Beginning joins a hearing that's under way.

test "beginning in a tab that was left on the first screen joins the hearing held in another" {
  set_time_limit(120s)
  first = open_with_save(each([none] + lost_saves.map(it => some(it.0))))
  held = saved_hearing(letter_foundation)
  first.store(:local, "hearing", held, is_heard: false)
  second = open_tab("/")
  first.click(each("Begin the hearing", "Go to the hearing room"))
  expect line_count(first) == 16 and line_count(second) == 16
  expect first.stored(:local, "hearing") == held
}

test "a tab left on the first screen joins a hearing as it was begun, with or without cross" {
  set_time_limit(120s)
  (held, control) = each<(List<Move>, Text)>(
    ([], "Begin with cross-examination"),
    ([:allow_cross], "Begin with cross-examination"),
    ([:allow_cross], "Begin the hearing"),
  )
  first = open_tab("/")
  first.store(:local, "hearing", saved_hearing(held), is_heard: false)
  second = open_tab("/")
  first.click(control)
  expect first.stored(:local, "hearing") == saved_hearing(held)
  expect line_count(first) == held.size
  expect first.texts(css(".line p")) == second.texts(css(".line p"))
  expect not first.is_visible("Pass the witness")
}

test "asking for cross-examination doesn't add it to a hearing that another tab has begun" {
  first = open_tab("/")
  first.store(:local, "hearing", saved_hearing([:call(:osei)]), is_heard: false)
  second = open_tab("/")
  first.click("Begin with cross-examination")
  for tab in [first, second] {
    expect tab.texts(css(".line p")) == ["You: The tenant calls Walter Osei."]
    expect not tab.is_visible("Pass the witness")
  }
}

// Moves that a tab couldn't save give way to another tab's, and to nothing else.

fn call_osei_without_room(tab: BrowserTab) {
  tab.set_storage_full(true)
  tab.click("Call Mr. Osei")
  expect tab.has_text(css("body"), "Your changes couldn't be saved on this device.")
  tab.set_storage_full(false)
}

test "after a failed save, the hearing that another tab has changed wins" {
  set_time_limit(120s)
  first = resume_hearing(letter_admitted)
  second = open_tab("/")
  call_osei_without_room(first)
  second.click("Call Mr. Dudek")
  steps = each(["Strike line 14", "Move to strike"], ["Start over", "Erase the record"])
  if said_at(first, 19) == "You: The tenant calls Walter Osei." { press(first, steps) }
  expect tells_of_change(first)
  for tab in [first, second, open_tab("/")] {
    expect line_count(tab) == 19 and said_at(tab, 19) == "You: The tenant calls Ray Dudek."
  }

  first.click("Call Ms. Halloran")
  expect first.stored(:local, "hearing")
    == saved_hearing(letter_admitted + [:call(:dudek), :call(:halloran)])
}

test "a strike or Start over that was chosen on the unsaved record is called off" {
  set_time_limit(120s)
  (control, yes) = each(("Strike line 14", "Move to strike"), ("Start over", "Erase the record"))
  tab = resume_hearing(letter_admitted)
  call_osei_without_room(tab)
  tab.click(control)
  newer = saved_hearing(letter_admitted + [:call(:dudek)])
  tab.store(:local, "hearing", newer, is_heard: each(true, false))
  tab.click(yes)
  expect tab.stored(:local, "hearing") == newer and tells_of_change(tab)
  expect line_count(tab) == 19 and said_at(tab, 19) == "You: The tenant calls Ray Dudek."
}

test "if the other tab has changed nothing, the unsaved move is saved with the next" {
  set_time_limit(120s)
  first = resume_hearing(letter_admitted)
  second = open_tab("/")
  call_osei_without_room(first)
  strike(first, 14)
  expect not tells_of_change(first)
  for tab in [first, second, open_tab("/")] {
    expect line_count(tab) == 21 and said_at(tab, 19) == "You: The tenant calls Walter Osei."
  }
}

test "the notice of what was dropped waits for a lawyer who is in the other tab" {
  first = open_hearing()
  call_osei_without_room(first)
  open_tab("/").click("Call Mr. Dudek")
  wait(1m)
  expect first.texts(css(".toast"))
    == ["The record changed in another tab, so what this tab couldn’t save was dropped. ×"]
}

test "clearing storage to make room doesn't cost the unsaved moves" {
  tab = resume_hearing(letter_admitted)
  call_osei_without_room(tab)
  tab.store(:local, "hearing", none, is_heard: each(true, false))
  tab.click("Call Mr. Dudek")
  expect tab.stored(:local, "hearing")
    == saved_hearing(letter_admitted + [:call(:osei), :call(:dudek)])
}
