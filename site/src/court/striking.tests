import ./hearing { replay }
import ./scripts { at_line, letter_admitted, osei_on_letter }

test "striking the only proof of a fact takes the exhibit and its claims along" {
  expect fallout_of_striking(replay(letter_admitted).record, at_line(12))
    == Fallout { facts: [:letter_author], exhibits: [:letter], claims: [:asked, :knew], kept: [] }
}

test "a fact that a second witness gave is kept" {
  record = replay(letter_admitted + osei_on_letter).record
  expect fallout_of_striking(record, at_line(12))
    == Fallout { facts: [], exhibits: [], claims: [], kept: [:letter_author] }
  expect fallout_of_striking(record, at_line(8)) == Fallout {
    facts: [:letter_identity, :letter_delivery, :letter_date],
    exhibits: [:letter],
    claims: [:asked, :knew],
    kept: [:saw_letter, :letter_author],
  }
}

test "a witness who twice said how she knows can lose one of those answers" {
  record = replay(letter_admitted + [:ask(:letter_how_known)]).record
  expect fallout_of_striking(record, at_line(8))
    == Fallout { facts: [], exhibits: [], claims: [], kept: [:saw_letter] }
}
