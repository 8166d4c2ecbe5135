// The page as a whole. A rule that several views take part in has its own file in page_tests/.
import test_tabs { css, open_tab, wait }
import ./court/hearing { Move }
import ./court/scripts { letter_before_cross, letter_challenged, letter_foundation }
import ./page_tests/driving {
  admit_letter, admit_note, admit_photograph, admit_receipt, ask, heard, line_count, open_hearing,
  resume_hearing, saved_hearing, tell_story,
}

with test_tabs

test "the first screen prints the rules, and what each claim needs" {
  tab = open_tab("/")
  expect tab.count(css(".rules li")) == 11
  expect tab.texts(css(".rules h3"))[1] == "Rule 2. Leading questions"
  expect tab.texts(css(".claims small")) == [
    "Needs the photograph.",
    "Needs the letter.",
    "Needs the letter or the note.",
    "Needs the note, and testimony to show that no repair was made.",
    "Needs the receipt, and testimony to show what the leak ruined.",
  ]
}

test "a whole hearing can be won on a phone, and nothing runs off its screen" {
  set_time_limit(120s)
  tab = open_hearing()
  tab.resize(360, 740)
  admit_letter(tab)
  admit_photograph(tab)
  admit_receipt(tab)
  expect tab.texts(css(".placard")) == ["Move to strike!", "Admitted"]
  tab.click("Does")
  expect not tab.overflows_horizontally(css("html"))
  admit_note(tab)
  tab.click("Story")
  tell_story(tab)
  tab.click("Rest your case")
  expect tab.texts(css(".score")) == ["Admitted evidence supports 5 of 5 claims"]
  expect tab.has_text(css(".remark"), "call a roofer")
  expect tab.texts(css(".setbacks .rule")) == ["Rule 8", "Rule 6", "Rule 8"]
  expect not tab.overflows_horizontally(css("html"))
}

test "cross-examination and its debrief fit a phone" {
  set_time_limit(120s)
  tab = open_tab("/")
  tab.resize(360, 740)
  expect not tab.overflows_horizontally(css("html"))
  tab.store(:local, "hearing", saved_hearing(letter_before_cross))
  for control in [
    "Pass the witness", "Leading", "Let it go", "Let it go", "What", "Rest your case",
  ] {
    tab.click(control)
    expect not tab.overflows_horizontally(css("html"))
  }
}

test "the top bar counts the claims that are supported so far" {
  tab = open_hearing()
  expect tab.texts(css(".tally")) == ["0 of 5 claims"]
  admit_letter(tab)
  expect tab.texts(css(".tally")) == ["2 of 5 claims"] and tab.count(css(".pip.won")) == 2
}

test "the keyboard can find out which claim each mark in the top bar stands for" {
  tab = open_hearing()
  admit_letter(tab)
  tab.focus(css("h1"))
  for _ in 0..2 { tab.press("tab") }
  wait(1s)
  expect tab.texts(css(`[role="tooltip"]`)) == ["She asked in writing for a repair"]
  expect tab.name_of(css(":focus")) == "She asked in writing for a repair: supported"
  tab.press("shift+tab")
  expect tab.name_of(css(":focus")) == "The bedroom ceiling leaked and grew mold: not supported"
}

test "everything that has a tooltip is a stop for the Tab key, in the room and in the debrief" {
  tab = resume_hearing(letter_foundation + [:ask(:letter_by_hand), :offer(:letter)])
  if each(false, true) { tab.click("Rest your case") }
  stops = css(`button[data-tip]:not([disabled]):not([tabindex]), [data-tip][tabindex="0"]`)
  expect tab.count(stops) > 0
  expect tab.count(stops) == tab.count(css("[data-tip], [title]"))
}

test "a very long hearing still answers" {
  set_time_limit(120s)
  round: List<Move> = [:ask(:letter_who), :ask(:letter_by_hand), :ask(:books_how_known)]
  var saved = copy letter_foundation
  for _ in 0..100 { saved += round }
  tab = resume_hearing(saved)
  ask(tab, "When", "was Exhibit 1 delivered?")
  expect heard(tab)[1] == "October 12, on my lunch break."
  expect line_count(tab) == 818
}

test "pressing things at random never breaks the page" {
  set_time_limit(120s)
  tab = resume_hearing(letter_foundation)
  expect tab.run_random_steps(120) succeeds
}

test "with cross-examination too, pressing things at random never breaks the page" {
  set_time_limit(120s)
  tab = resume_hearing(letter_challenged)
  expect tab.run_random_steps(80) succeeds
}
