import ../case/questions { subjects }
import ../court/hearing { Move, replay }
import ../court/record { is_struck }
import ../court/scripts {
  all_admitted, at_line, letter_corroborated, letter_crossed, letter_explained, photo_foundation,
}
import ../court/wandering { Whim, wander }

// The fact that a line gives, if it's an unstruck first-hand answer.
fn fact_given(record: [Entry], line: Int) -> Fact? {
  :answered(answer) = record[line] else return none
  if answer.source is :memory | :notes and not is_struck(record, line) { answer.fact } else { none }
}

test "a strike is said not to count at present just when nothing else gives its fact" (
  whims: List<Whim>,
) {
  set_time_limit(120s)
  record = wander(each<List<Move>>(all_admitted, letter_crossed, letter_explained), whims).record
  for line, entry in record {
    :answered(answer) = entry else continue
    if is_struck(record, line) { continue }
    var given = List<Int>()
    for other in 0..record.size {
      if fact_given(record, other) == answer.fact { given.push(other) }
    }

    is_needed = subjects.any(it => it.facts().has(answer.fact))
    expect cost_of_striking(record, line).starts_with("It doesn't count")
      == (is_needed and given == [line] and not supports(record, line, answer.fact))
  }
}

test "another witness's answer gives the fact, whether or not it counts" {
  struck = each<List<Move>>([:strike(at_line(8))], [:strike(at_line(8)), :strike(at_line(21))])
  expect cost_of_striking(replay(letter_corroborated + struck).record, at_line(12)) == harmless
}

test "a witness who couldn't say gives no fact, and leaves another's answer the only one" {
  dudek: List<Move> = [
    :call(:dudek), :show_witness(:photograph), :ask(:room_how_known), :ask(:photo_compare),
  ]
  record = replay(photo_foundation + dudek + [:strike(at_line(8))]).record
  expect cost_of_striking(record, at_line(23)) == harmless
  expect cost_of_striking(record, at_line(16))
    == "It doesn't count at present, but no other answer says that the photograph is fair and accurate."
}

test "striking an explanation that doesn't count is harmless at that moment" {
  expect cost_of_striking(replay(letter_explained + [:strike(at_line(9))]).record, at_line(35))
    == harmless
}
