import ./hearing { Move, is_possible, replay }
import ./scripts { at_line, letter_before_cross, letter_crossed, letter_explained }
import ./striking { fallout_of_striking }
import ./support { is_in_evidence, supporting_lines }

test "a concession takes its fact, and the exhibit and the claims that needed it" {
  before_ruling = replay(letter_crossed).record[..at_line(24)].list()
  expect fallout_of_shaking(before_ruling, :tavares, :letter_delivery)
    == Fallout { facts: [:letter_delivery], exhibits: [:letter], claims: [:asked, :knew], kept: [] }
}

test "answers from before and after a concession count just while an explanation stands" {
  expect supporting_lines(replay(letter_explained).record, :letter_delivery)
    == [15, 31].map(at_line)
  expect supporting_lines(
    replay(letter_explained + [:strike(at_line(35))]).record,
    :letter_delivery,
  ) == []
  twice = replay(letter_explained + [:ask(:office_reason), :strike(at_line(35))]).record
  expect supporting_lines(twice, :letter_delivery) == [15, 31].map(at_line)
}

test "redirect is open only to the witness who conceded, and only on what they conceded" {
  redirect = Move.ask(:office_reason)
  expect is_possible(replay(letter_crossed).record, redirect)
  expect not is_possible(replay(letter_before_cross).record, redirect)
  expect not is_possible(replay(letter_crossed + [:call(:osei)]).record, redirect)
  expect not is_possible(replay(letter_crossed).record, :ask(:work_how_known))
}

test "Rule 4 applies to an explanation, when it's asked for and afterward" {
  unfounded = replay(letter_crossed + [:strike(at_line(9)), :ask(:office_reason)]).record
  expect unfounded.last() == Entry.ruled(:sustained(:no_basis(:tavares, :saw_letter)))
  expect fallout_of_striking(replay(letter_explained).record, at_line(9)).facts.has(:why_the_office)
  again = replay(letter_explained + [:strike(at_line(9)), :ask(:letter_how_known)]).record
  expect is_in_evidence(again, :letter)
}
