import ./record { Ruling }
import ./scripts {
  at_line, letter_admitted, letter_foundation, photo_foundation, receipt_foundation,
  receipt_leaning_on_notes, short_of,
}
import ./support { is_in_evidence, is_proved }

fn rulings_on(moves: [Move]) -> List<Ruling> {
  replay(moves).record.filter_map(it => if it is :ruled(ruling) { some(ruling) } else { none })
}

test "a complete foundation gets the letter in, with no objection" {
  expect rulings_on(letter_admitted) == [:admitted(:letter)]
}

test "leaving out any one step keeps the letter out" {
  var moves = copy letter_foundation
  _ = moves.remove(each(0..moves.size))
  expect not is_in_evidence(replay(moves + [:offer(:letter)]).record, :letter)
}

test "a question asked too early meets each objection in turn" {
  ask = Move.ask(:letter_who)
  moves: List<Move> = [:call(:tavares), ask, :mark(:letter), ask, :show_witness(:letter), ask]
  expect rulings_on(moves) == [
    :sustained(:unmarked(:letter)),
    :sustained(:not_shown(:letter, :witness(:tavares))),
    :sustained(:no_basis(:tavares, :saw_letter)),
  ]
}

test "an improper question gets no answer" {
  question = each(Question.letter_true_author, Question.letter_by_hand, Question.letter_told)
  expect replay(letter_foundation + [:ask(question)]).record.last() is some(:ruled(:sustained(_)))
}

test "a question in the words of a rule is answered over the objection" {
  moves = short_of(photo_foundation, :ask(:photo_what)) + [:ask(:photo_fair)]
  expect rulings_on(moves) == [:overruled]
  expect is_proved(replay(moves).record, :photo_accuracy)
}

test "hearsay is struck at once" {
  moves: List<Move> = [
    :call(:tavares), :mark(:photograph), :show_witness(:photograph), :ask(:room_how_known),
    :ask(:photo_who),
  ]
  expect rulings_on(moves) == [:struck(at_line(8), :knowledge)]
}

test "an answer read from notes is struck at the offer, and can be given again" {
  moves = photo_foundation + [:offer(:photograph), :ask(:photo_when), :offer(:photograph)]
  expect rulings_on(moves) == [
    :struck(at_line(14), :memory),
    :sustained(:no_foundation(:photograph, [:photo_date])),
    :admitted(:photograph),
  ]
}

test "a second witness saves the receipt from the same motion" {
  tavares: List<Move> = [
    :call(:tavares), :show_witness(:receipt), :ask(:sale_how_known), :ask(:receipt_when),
  ]
  moves = receipt_foundation + tavares + [:offer(:receipt)]
  expect rulings_on(moves) == [:struck(at_line(14), :memory), :admitted(:receipt)]
}

test "resting doesn't get an answer read from notes past the opponent" {
  expect rulings_on(photo_foundation + [:rest]) == [:struck(at_line(14), :memory)]
  expect rulings_on(receipt_foundation + [:rest]) == [:struck(at_line(14), :memory)]
  expect rulings_on(photo_foundation + receipt_foundation + [:rest, :reopen, :rest])
    == [:struck(at_line(14), :memory), :struck(at_line(30), :memory)]
}

test "a receipt that has come to lean on the sticky note is set aside before the findings" {
  expect is_in_evidence(replay(receipt_leaning_on_notes).record, :receipt)
  expect not is_in_evidence(replay(receipt_leaning_on_notes + [:rest]).record, :receipt)
}

test "a move that can't be made changes nothing" {
  move = each(
    Move.mark(:letter),
    Move.call(:tavares),
    Move.strike(at_line(1)),
    Move.strike(-1),
    Move.strike(99),
    Move.reopen,
  )
  expect replay(letter_foundation + [move]).record == replay(letter_foundation).record
  expect replay([:ask(:room_how_known), :rest, :call(:osei)]).record == [:rested]
}

test "offering one exhibit draws no motion about another" {
  moves = photo_foundation + letter_foundation + [:offer(:letter)]
  expect rulings_on(moves) == [:admitted(:letter)]
}
