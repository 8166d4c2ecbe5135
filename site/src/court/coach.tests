import ../case/claims { Claim }
import ./findings { supported_claims }
import ./hearing { Hearing }
import ./wandering { Whim, follow_advice, wander }

test "the advice wins every claim, whatever mess it starts from" (whims: List<Whim>) {
  var hearing = wander(whims)

  // Resting may cost an answer that was read from notes, so the case is rested twice.
  for _ in 0..2 {
    hearing.play(:reopen)
    follow_advice(edit hearing, :story, 80)
    hearing.play(:rest)
  }

  expect supported_claims(hearing.record) == Claim.all
  expect advise(hearing.record, :story) is none
}

test "the advice stays with the chosen exhibit, and calls whoever knows the most" {
  var hearing = Hearing()
  photograph = Subject.exhibit(:photograph)
  follow_advice(edit hearing, photograph, 2)
  expect advise(hearing.record, photograph) == (photograph, Move.call(:osei))
}
