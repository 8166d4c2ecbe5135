// Striking answers and having them back under Rule 9, by pressing the page's controls.
import test_tabs { BrowserTab, css }
import ../court/scripts { at_line, letter_foundation, letter_nearly_sidestepped, photo_foundation }
import ./driving {
  admit_letter, ask, heard, in_line, line_count, open_hearing, open_with_cross, press,
  resume_hearing, said_at, strike, why_the_office,
}

with test_tabs

fn reinstated(number: Int) -> Text {
  "Judge Amari: Reinstated under Rule 9. Line {number} stands."
}

fn restored_with(number: Int) -> Text {
  "Judge Amari: Restored under Rule 9. With line {number}, Exhibit 1 is back in evidence."
}

fn whole_record(tab: BrowserTab) -> List<Text> { tab.texts(css(".line")) }

test "one press reinstates an answer and restores its exhibit, and its claims rest on it again" {
  set_time_limit(120s)
  tab = open_hearing()
  admit_letter(tab)
  (unstruck, checklist) = (whole_record(tab), tab.texts(css(".checklist li")))
  strike(tab, 14)
  motion = whole_record(tab)[18..].list()
  expect said_at(tab, 20).ends_with("Exhibit 1 is set aside.")
  expect tab.texts(css(".reinstate")) == ["Reinstate"] and tab.count(in_line(14, "del")) == 1
  tab.click("Reinstate line 14")
  expect said_at(tab, 21) == "You: Your Honor, I ask that line 14 be reinstated."
  expect said_at(tab, 22) == reinstated(14) and said_at(tab, 23) == restored_with(14)
  expect line_count(tab) == 23 and heard(tab).size == 3 and tab.count(css("dialog, del")) == 0
  expect whole_record(tab)[..20] == unstruck + motion
  expect tab.texts(css(".checklist li")) == checklist
  record = whole_record(tab)
  tab.reload()
  expect whole_record(tab) == record
  tab.click("Rest your case")
  expect tab.texts(css(".score")) == ["Admitted evidence supports 2 of 5 claims"]
  expect tab.count(css(".setbacks .rule")) == 0
  tab.click("Suppose line 14 were struck")
  expect tab.is_visible("With line 14 struck, 0 of 5 claims would be supported.")
}

test "an exhibit comes back with its last missing answer, whoever is on the stand" {
  set_time_limit(120s)
  tab = open_hearing()
  admit_letter(tab)
  for number in [8, 14] { strike(tab, number) }
  press(tab, ["Call Mr. Osei", "Reinstate line 14"])
  expect said_at(tab, 23) == "You: The tenant calls Walter Osei."
  expect said_at(tab, 25) == reinstated(14) and line_count(tab) == 25
  expect tab.texts(css(".placard.won")) == ["Reinstated"]
  expect tab.texts(css(".stamp")) == ["Set aside"] and tab.count(css(".unfounded")) == 4
  tab.click("Reinstate line 8")
  expect said_at(tab, 28) == restored_with(8)
  expect tab.attribute("Call Mr. Osei", "aria-pressed") == "true"
}

test "a reinstated answer carries its fact alone, and can be struck and reinstated again" {
  set_time_limit(120s)
  tab = open_hearing()
  admit_letter(tab)
  strike(tab, 14)
  ask(tab, "How", "was Exhibit 1 delivered?")
  expect said_at(tab, 23) == restored_with(22)
  tab.click("Reinstate line 14")
  expect said_at(tab, 25) == reinstated(14) and line_count(tab) == 25
  strike(tab, 22)
  expect tab.texts(css(".stamp")) == ["Admitted"]
  tab.click("Strike line 14")
  expect tab.has_text(css("dialog"), "Exhibit 1 is set aside.")
  tab.click("Move to strike")
  expect said_at(tab, 29).ends_with("Exhibit 1 is set aside.")
  tab.click("Reinstate line 14")
  expect said_at(tab, 32) == restored_with(14)
}

test "an exhibit that was never admitted still has to be offered" {
  set_time_limit(120s)
  tab = resume_hearing(letter_foundation)
  strike(tab, 14)
  press(tab, ["Offer it", "Reinstate line 14"])
  expect said_at(tab, 22) == reinstated(14) and line_count(tab) == 22
  expect tab.texts(css(".tally")) == ["0 of 5 claims"] and tab.count(css(".tick")) == 0
  expect said_at(tab, 20)
    .ends_with("Sustained under Rule 5. Nothing on the record shows how the letter was delivered.")
  tab.click("Offer it")
  expect said_at(tab, 24)
    .ends_with("Admitted under Rule 5. The foundation for Exhibit 1 is at lines 10, 12, 14 and 16.")
}

test "neither an answer that stands nor one that Mr. Pruitt had struck can be reinstated" {
  tab = open_hearing()
  press(tab, ["Story", "Call Mr. Dudek"])
  ask(tab, "How", "do you know the bedroom in 3B?")
  ask(tab, "What", "repairs, if any, have been made to the ceiling?")
  expect said_at(tab, 7).starts_with("Judge Amari: Struck under Rule 3. Line 5")
  expect tab.is_visible("Strike line 3") and tab.count(css(".reinstate")) == 0
}

test "a reinstated answer is still shaken, and a reinstated explanation restores the exhibit" {
  set_time_limit(120s)
  tab = open_with_cross()
  admit_letter(tab)
  press(tab, ["Pass the witness", "Let it go", "Let it go", "Let it go"])
  expect said_at(tab, 23).ends_with("Exhibit 1 is set aside.")
  strike(tab, 15)
  tab.click("Reinstate line 15")
  expect said_at(tab, 33) == reinstated(15) and line_count(tab) == 33
  expect tab.has_text(in_line(15, ".unfounded"), "Shaken.")
  ask(tab, "What", why_the_office)
  strike(tab, 35)
  expect said_at(tab, 38).ends_with("Exhibit 1 is set aside.")
  tab.click("Reinstate line 35")
  expect said_at(tab, 41) == restored_with(35)
  tab.click("Rest your case")
  expect tab.texts(css(".score")) == ["Admitted evidence supports 2 of 5 claims"]
}

test "a reading loses its button once it's Mr. Pruitt who has had it struck" {
  tab = resume_hearing(photo_foundation + [:strike(at_line(14))])
  press(tab, ["Reinstate line 14", "Rest your case", "Reopen the hearing"])
  expect tab.count(in_line(14, "del")) == 1 and tab.count(css(".reinstate")) == 0
}

test "the button waits while a question of his does, and is gone while you have rested" {
  tab = resume_hearing(letter_nearly_sidestepped)
  expect tab.is_disabled("Reinstate line 15")
  tab.click("Beyond the direct")
  expect not tab.is_disabled("Reinstate line 15")
  tab.click("Rest your case")
  expect tab.count(css(".reinstate")) == 0
  press(tab, ["Reopen the hearing", "Reinstate line 15"])
  expect tab.texts(css(".stamp")) == ["Admitted"] and not tab.is_disabled("Pass the witness")
}
