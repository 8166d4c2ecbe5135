import ./hearing { Move, replay }
import ./scripts { letter_foundation }

// In this record, line 7 says how Ms. Tavares knows the letter, and line 11 who wrote it.
const admitted: List<Move> = letter_foundation + [:offer(:letter)]

test "striking the only proof of a fact takes the exhibit and its claims along" {
  expect fallout(replay(admitted).record, 11)
    == Fallout { facts: [:letter_author], exhibits: [:letter], claims: [:asked, :knew], kept: [] }
}

test "a fact that a second witness gave is kept" {
  osei: List<Move> = [
    :call(:osei), :show_witness(:letter), :ask(:letter_how_known), :ask(:letter_who),
  ]
  record = replay(admitted + osei).record
  expect fallout(record, 11)
    == Fallout { facts: [], exhibits: [], claims: [], kept: [:letter_author] }
  expect fallout(record, 7) == Fallout {
    facts: [:letter_identity, :letter_delivery, :letter_date],
    exhibits: [:letter],
    claims: [:asked, :knew],
    kept: [:saw_letter, :letter_author],
  }
}

test "a witness who twice said how she knows can lose one of those answers" {
  record = replay(admitted + [:ask(:letter_how_known)]).record
  expect fallout(record, 7) == Fallout { facts: [], exhibits: [], claims: [], kept: [:saw_letter] }
}
