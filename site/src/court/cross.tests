import ./hearing { Move, is_possible, replay }
import ./scripts { letter_foundation }

fn crossed(moves: [Move]) -> List<Entry> { replay([Move.allow_cross] + moves).record }

fn asked_in(record: [Entry]) -> List<Challenge> {
  record.filter_map(it => if it is :challenged(challenge) { some(challenge) } else { none })
}

test "cross-examination is announced at line 1, or never" {
  expect crossed([:allow_cross]) == [:announced]
  plain = replay(letter_foundation + [:allow_cross, :pass, :let_go, :object(:leading)]).record
  expect plain == replay(letter_foundation).record and next_challenge(plain) is none
}

test "a question is due once its witness has answered anything, and has seen its exhibit" {
  shown: List<Move> = [:call(:dudek), :mark(:note), :show_witness(:note)]
  expect next_challenge(crossed(shown + [:ask(:note_true_author)])) is none
  expect next_challenge(crossed([:call(:dudek), :mark(:note), :ask(:room_how_known)])) is none

  // He knows nothing of the sale, and that answer is struck besides.
  expect next_challenge(crossed(shown + [:ask(:sale_how_known), :strike(6)])) == :unseen_writing
}

test "while a question is due, the witness has to be passed before you call another or rest" {
  (before, after) = (crossed([:call(:osei)]), crossed([:call(:osei), :ask(:room_how_known)]))
  moves: List<Move> = [:call(:dudek), :rest, :pass, :let_go, :mark(:note)]
  expect moves.filter(it => is_possible(before, it)) == [:call(:dudek), :rest, :mark(:note)]
  expect moves.filter(it => is_possible(after, it)) == [:pass, :mark(:note)]
}

test "at his question, the only moves are to let it go or object" (move: Move) {
  record = crossed(letter_foundation + [:pass])
  expect is_possible(record, move) == (move is :let_go | :object(_))
  expect not is_possible(record, :strike(14)) and not is_possible(record, :offer(:letter))
}

test "a question that was stopped as a guess isn't asked again, even once there is an answer" {
  stopped: List<Move> = [:call(:osei), :ask(:room_how_known), :pass, :object(:secondhand)]
  expect crossed(stopped + [:ask(:bed_what), :pass]).count(it => it is :challenged(_)) == 1
}

test "one that was beyond the direct is due again just while an answer on its fact is unstruck" {
  // Line 3 says how he knows the room, and line 9 what happened to the bed.
  stopped: List<Move> = [:call(:osei), :ask(:room_how_known), :pass, :object(:beyond_direct)]
  answered = stopped + [:ask(:bed_what)]
  expect next_challenge(crossed(stopped + [:ask(:repairs_what)])) is none
  expect next_challenge(crossed(answered + [:strike(9)])) is none
  expect next_challenge(crossed(answered + [:strike(3)])) == :neighbors
  expect asked_in(crossed(answered + [:pass, :let_go, :ask(:bed_what), :pass]))
    == [:neighbors, :neighbors]
}
