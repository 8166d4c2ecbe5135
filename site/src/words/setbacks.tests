import ../court/hearing { Move, replay }
import ../court/scripts { letter_foundation }
import ../court/wandering { Whim, beginnings, wander }

test "each kind of point that the opponent wins is listed, with its line and its rule" {
  early: List<Move> = [
    :offer(:note), :mark(:note), :offer(:note), :show_opponent(:note), :offer(:note),
  ]
  asked: List<Move> = [
    :ask(:letter_by_hand), :ask(:letter_told), :ask(:bed_what), :ask(:books_how_known),
  ]
  found = setbacks(replay(letter_foundation + early + asked).record)
  expect found.map(it => (it.line_number, it.rule.number()))
    == [(17, 1), (20, 1), (24, 5), (26, 2), (28, 3), (30, 4), (33, 3)]
}

test "no line is listed twice, since the table's rows go by their lines" (whims: List<Whim>) {
  lines = setbacks(wander(each(beginnings), whims).record).map(it => it.line_number)
  expect Set.of(lines).size == lines.size
}
