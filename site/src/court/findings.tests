import ./hearing { Move, replay }
import ./scripts { at_line, letter_admitted, letter_foundation, note_foundation }

test "a foundation supports nothing until the exhibit is offered" {
  expect supported_claims(replay(letter_foundation).record).is_empty()
  expect supported_claims(replay(letter_admitted).record) == [:asked, :knew]
}

test "the note shows that he knew, but his refusal needs testimony too" {
  admitted = note_foundation + [:offer(:note)]
  story: List<Move> = [:call(:osei), :ask(:room_how_known), :ask(:repairs_what)]
  expect supported_claims(replay(admitted).record) == [:knew]
  expect supported_claims(replay(admitted + story).record) == [:knew, :refused]
  expect supported_claims(replay(story).record).is_empty()
}

test "when the letter is set aside, the note still shows that he knew" {
  both = letter_foundation + note_foundation + [:offer(:letter), :offer(:note)]
  expect supported_claims(replay(both + [:strike(at_line(12))]).record) == [:knew]
}
