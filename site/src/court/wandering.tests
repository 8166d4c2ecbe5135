// Generated hearings. Random moves alone seldom get an exhibit in, so advice is mixed with them.
import ../case/challenges { Ground }
import ../case/questions { Question, Subject }
import ./coach { advise }
import ./hearing { Hearing, Move, replay }

pub type Whim =
  | play(Move)
  | ask(Question)
  | listen(Subject, u8)
  | strike_answer(u8)
  | reinstate_answer(u8)
  | face_cross(Ground?, Ground?, Ground?)

// A hearing without cross-examination, and one with it.
pub const beginnings: List<List<Move>> = [[], [:allow_cross]]

pub fn wander(beginning: [Move], whims: [Whim]) -> Hearing {
  var hearing = replay(beginning)
  for whim in whims {
    for move in moves_for(hearing, whim) { hearing.play(move) }
    hearing.play(:reopen)
  }

  hearing
}

pub fn moves_for(hearing: Hearing, whim: Whim) -> List<Move> {
  match whim {
    :play(move) => [move]
    :ask(question) => [:ask(question)]
    :listen(subject, count) => advised_moves(hearing, subject, 16 - Int(count % 16))
    :strike_answer(pick) => strike_an_answer(hearing, pick)
    :reinstate_answer(pick) => reinstate_an_answer(hearing, pick)
    :face_cross(first, second, third) => [:pass, meet(first), meet(second), meet(third)]
  }
}

fn meet(objection: Ground?) -> Move { objection.map(it => Move.object(it)) else :let_go }

pub fn follow_advice(edit hearing: Hearing, subject: Subject, most_moves: Int) {
  moves = advised_moves(hearing, subject, most_moves)
  for move in moves { hearing.play(move) }
}

pub fn advised_moves(take hearing: Hearing, subject: Subject, most_moves: Int) -> List<Move> {
  var moves = List<Move>()
  for _ in 0..most_moves {
    (_, move) = advise(hearing.record, subject) else break
    hearing.play(move)
    moves.push(move)
  }

  moves
}

fn strike_an_answer(hearing: Hearing, pick: Int) -> List<Move> {
  var lines = List<Int>()
  for line, entry in hearing.record {
    if entry is :answered(_) { lines.push(line) }
  }

  if lines.is_empty() { [] } else { [:strike(lines[pick % lines.size])] }
}

// It may pick one that the opponent had struck, or that has been reinstated already.
fn reinstate_an_answer(hearing: Hearing, pick: Int) -> List<Move> {
  lines =
    hearing.record.filter_map(it => if it is :ruled(:struck(line, _)) { some(line) } else { none })
  if lines.is_empty() { [] } else { [:reinstate(lines[pick % lines.size])] }
}
