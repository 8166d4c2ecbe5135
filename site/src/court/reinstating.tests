import ../case/exhibits { Exhibit }
import ./findings { supported_claims }
import ./hearing { Move, is_possible, replay }
import ./record { is_struck }
import ./scripts { at_line, letter_foundation, photo_foundation }
import ./standing { standing_of }
import ./support { is_proved }
import ./wandering { Whim, beginnings, wander }

test "a strike that's undone at once leaves every exhibit and claim as it was" (whims: List<Whim>) {
  before = wander(each(beginnings), whims)
  for line in 0..before.record.size {
    if not is_possible(before.record, :strike(line)) { continue }
    var after = copy before
    for move in [Move.strike(line), :reinstate(line)] { after.play(move) }
    expect not is_struck(after.record, line)
    expect Exhibit.all.all(it => standing_of(after.record, it) == standing_of(before.record, it))
    expect supported_claims(after.record) == supported_claims(before.record)
  }
}

fn lines_to_reinstate(moves: [Move]) -> List<Int> {
  record = replay(moves).record
  List.filled_by(record.size + 2, at => at - 1).filter(it => is_possible(record, :reinstate(it)))
}

test "only an answer that stands struck can be reinstated, and not while you have rested" {
  struck = letter_foundation + [:strike(at_line(14))]
  expect lines_to_reinstate(struck) == [at_line(14)]
  expect lines_to_reinstate(struck + [:reinstate(at_line(14))]) == []
  expect lines_to_reinstate(
    struck + [:reinstate(at_line(14)), :strike(at_line(14)), :strike(at_line(8))]
  ) == [8, 14].map(at_line)
  expect lines_to_reinstate(struck + [:rest]) == []
  expect lines_to_reinstate(struck + [:rest, :reopen]) == [at_line(14)]
}

test "a reading that you struck can be reinstated, until the opponent has it struck" {
  reinstated = photo_foundation + [:strike(at_line(14)), :reinstate(at_line(14))]
  expect is_proved(replay(reinstated).record, :photo_date)
  attacked = reinstated + each<List<Move>>([:offer(:photograph)], [:rest, :reopen])
  expect not is_proved(replay(attacked).record, :photo_date)
  expect lines_to_reinstate(attacked) == []
}
