// Generated hearings. Random moves alone seldom get an exhibit in, so advice is mixed with them.
import ../case/questions { Question, Subject }
import ./coach { advise }
import ./hearing { Hearing, Move }

pub type Whim = play(Move) | ask(Question) | listen(Subject, u8) | strike_answer(u8)

pub fn wander(whims: [Whim]) -> Hearing {
  var hearing = Hearing()
  for whim in whims {
    match whim {
      :play(move) => hearing.play(move)
      :ask(question) => hearing.play(:ask(question))
      :listen(subject, count) => follow_advice(edit hearing, subject, 16 - Int(count % 16))
      :strike_answer(pick) => strike_an_answer(edit hearing, pick)
    }

    hearing.play(:reopen)
  }

  hearing
}

pub fn follow_advice(edit hearing: Hearing, subject: Subject, most_moves: Int) {
  for _ in 0..most_moves {
    (_, move) = advise(hearing.record, subject) else return
    hearing.play(move)
  }
}

fn strike_an_answer(edit hearing: Hearing, pick: Int) {
  var lines = List<Int>()
  for line, entry in hearing.record {
    if entry is :answered(_) { lines.push(line) }
  }

  if not lines.is_empty() { hearing.play(:strike(lines[pick % lines.size])) }
}
