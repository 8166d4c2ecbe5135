import ./hearing { Move, is_possible, replay }
import ./scripts { at_line, letter_foundation, short_of }

fn crossed(moves: [Move]) -> List<Entry> { replay([Move.allow_cross] + moves).record }

fn asked_in(record: [Entry]) -> List<Challenge> {
  record.filter_map(it => if it is :challenged(challenge) { some(challenge) } else { none })
}

test "cross-examination is announced at line 1, or never" {
  expect crossed([:allow_cross]) == [:announced]
  plain = replay(letter_foundation + [:allow_cross, :pass, :let_go, :object(:leading)]).record
  expect plain == replay(letter_foundation).record and next_challenge(plain) is none
}

test "a question is due once its witness has answered anything, and has seen its exhibit" {
  shown: List<Move> = [:call(:dudek), :mark(:note), :show_witness(:note)]
  expect next_challenge(crossed(shown + [:ask(:note_true_author)])) is none
  expect next_challenge(crossed([:call(:dudek), :mark(:note), :ask(:room_how_known)])) is none

  // He knows nothing of the sale, and that answer is struck besides.
  expect next_challenge(crossed(shown + [:ask(:sale_how_known), :strike(at_line(7))]))
    == :unseen_writing
}

test "while a question is due, the witness has to be passed before you call another or rest" {
  (before, after) = (crossed([:call(:osei)]), crossed([:call(:osei), :ask(:room_how_known)]))
  moves: List<Move> = [:call(:dudek), :rest, :pass, :let_go, :mark(:note)]
  expect moves.filter(it => is_possible(before, it)) == [:call(:dudek), :rest, :mark(:note)]
  expect moves.filter(it => is_possible(after, it)) == [:pass, :mark(:note)]
}

test "at his question, the only moves are to let it go or object" (move: Move) {
  record = crossed(letter_foundation + [:pass])
  expect is_possible(record, move) == (move is :let_go | :object(_))
  expect not is_possible(record, :strike(at_line(15))) and not is_possible(record, :offer(:letter))
}

test "a question that was stopped as a guess isn't asked again, even once there is an answer" {
  stopped: List<Move> = [:call(:osei), :ask(:room_how_known), :pass, :object(:secondhand)]
  expect crossed(stopped + [:ask(:bed_what), :pass]).count(it => it is :challenged(_)) == 1
}

test "one that was beyond the direct is due again just while an answer on its fact is unstruck" {
  // Line 4 says how he knows the room, and line 10 what happened to the bed.
  stopped: List<Move> = [:call(:osei), :ask(:room_how_known), :pass, :object(:beyond_direct)]
  answered = stopped + [:ask(:bed_what)]
  expect next_challenge(crossed(stopped + [:ask(:repairs_what)])) is none
  expect next_challenge(crossed(answered + [:strike(at_line(10))])) is none
  expect next_challenge(crossed(answered + [:strike(at_line(4))])) == :neighbors
  expect asked_in(crossed(answered + [:pass, :let_go, :ask(:bed_what), :pass]))
    == [:neighbors, :neighbors]
}

// Mr. Osei's answer on the bed is struck from line 6, and the question on it is then beyond the
// direct.
const bed_sidestepped: List<Move> = [
  :call(:osei), :ask(:room_how_known), :ask(:bed_what), :strike(at_line(6)), :pass,
  :object(:beyond_direct),
]

fn ways_on(moves: [Move]) -> List<Move> {
  record = crossed(moves)
  (Witness.all.map(it => Move.call(it)) + [:pass, :rest]).filter(it => is_possible(record, it))
}

test "a reinstated answer brings back a question that was beyond the direct" {
  expect next_challenge(crossed(bed_sidestepped)) is none
  expect next_challenge(crossed(bed_sidestepped + [:reinstate(at_line(6))])) == :neighbors
  expect ways_on(bed_sidestepped + [:reinstate(at_line(6))]) == [:pass]
}

test "if its witness has left, they have to be recalled and passed before you call another or rest" {
  away = bed_sidestepped + [:call(:dudek), :reinstate(at_line(6))]
  expect has_attested(crossed(away), :osei, :ruined_bed)
  expect ways_on(away) == [:call(:osei)]
  expect ways_on(away + [:call(:osei)]) == [:pass]
  expect ways_on(away + [:call(:osei), :pass, :let_go]).has(:rest)
  expect ways_on(away + [:strike(at_line(6))])
    == [:call(:tavares), :call(:osei), :call(:halloran), :rest]
}

test "the witness on the stand is passed first, and two who have left are recalled in either order" {
  // Ms. Tavares says at line 17 that no repair was made.
  tavares: List<Move> = [
    :call(:tavares), :ask(:room_how_known), :ask(:repairs_what), :strike(at_line(17)), :pass,
    :object(:beyond_direct),
  ]
  expect ways_on(
    bed_sidestepped + short_of(tavares, :ask(:repairs_what)) + [:reinstate(at_line(6))]
  ) == [:pass]
  both =
    bed_sidestepped + tavares + [:call(:dudek), :reinstate(at_line(6)), :reinstate(at_line(17))]
  expect ways_on(both) == [:call(:tavares), :call(:osei)]
  expect ways_on(both + [:call(:osei), :pass, :let_go]) == [:call(:tavares)]
}

test "nothing can be reinstated while a question of his is waiting" {
  expect not is_possible(
    crossed(short_of(bed_sidestepped, :object(:beyond_direct))),
    :reinstate(at_line(6)),
  )
}
