import ../case/claims { Claim }
import ./findings { supported_claims }
import ./hearing { Hearing, Move, replay }
import ./scripts { at_line, letter_before_cross, letter_sidestepped, receipt_leaning_on_notes }
import ./wandering { Whim, advised_moves, beginnings, follow_advice, wander }

test "the advice wins every claim, whatever mess it starts from" (whims: List<Whim>) {
  var hearing = wander(each(beginnings), whims)
  follow_advice(edit hearing, :story, 120)
  hearing.play(:rest)
  expect supported_claims(hearing.record) == Claim.all
  expect advise(hearing.record, :story) is none
}

test "the advice stays with the chosen exhibit, and calls whoever knows the most" {
  var hearing = Hearing()
  photograph = Subject.exhibit(:photograph)
  expect advise(hearing.record, photograph) == (photograph, Move.call(:osei))
  hearing.play(:call(:halloran))
  follow_advice(edit hearing, photograph, 2)
  expect advise(hearing.record, photograph) == (photograph, Move.call(:osei))
}

test "the coach won't let an admitted exhibit rest on an answer read from notes" {
  hearing = replay(receipt_leaning_on_notes)
  receipt = Subject.exhibit(:receipt)
  expect advise(hearing.record, receipt) == (receipt, Move.ask(:receipt_when))
}

test "the advice passes the witness, meets each question and has each concession explained" {
  letter = Subject.exhibit(:letter)
  hearing = replay(letter_before_cross)
  expect advised_moves(hearing, letter, 6) == [
    :pass, :let_go, :object(:secondhand), :object(:beyond_direct), :ask(:office_reason),
    :mark(:photograph),
  ]
}

test "the advice recalls a witness whose reinstated answer has yet to face its questions" {
  hearing = replay(letter_sidestepped + [:call(:osei), :reinstate(at_line(15))])
  expect not has_secured_an_exhibit(hearing.record)
  expect advised_moves(hearing, :exhibit(:letter), 5)
    == [:call(:tavares), :pass, :let_go, :object(:secondhand), :ask(:office_reason)]
}
