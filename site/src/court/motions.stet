// Which answers each move has to get struck (Rules 3, 8 and 9), and what follows from that.
// `Hearing.play` is proved to keep to it, and none of it runs.
import ../case/claims { Claim }
import ../case/exhibits { Exhibit, exhibit_for }
import ../case/facts { Fact }
import ./findings { is_supported }
import ./hearing { Hearing, Move }
import ./record { Entry, answer_at, is_struck }
import ./support { is_in_evidence, supports }

pub spec fn extends(before: [Entry], after: [Entry]) -> Bool {
  after.size >= before.size and after[..before.size] == before
}

// Whether a move draws a motion against an answer that's already on the record.
pub spec fn is_target(record: [Entry], move: Move, line: Int) -> Bool {
  answer = answer_at(record, line) else return false
  match move {
    :strike(chosen) => line == chosen
    :offer(exhibit) => answer.source == :notes and exhibit_for(answer.fact) == exhibit
    :rest => answer.source == :notes
    else => false
  }
}

// A move strikes its targets, any hearsay or guess that it has just drawn out, and nothing else.
pub spec fn strikes_as_due(before: [Entry], move: Move, after: [Entry]) -> Bool {
  every line: Int {
    is_struck(after, line)
      == (is_struck(before, line)
        or is_target(before, move, line)
        or (line >= before.size and answer_at(after, line)?.source is some(:hearsay | :guess)))
  }
}

// The opponent's motions cost just the answers that were read from notes, and nothing besides.
pub proof fn opponent_takes_only_readings(
  before: Hearing,
  move: Move,
  after: [Entry],
  line: Int,
  fact: Fact,
) {
  require extends(before.record, after) and strikes_as_due(before.record, move, after)
  require move is not :strike(_) and supports(before.record, line, fact)
  claim supports(after, line, fact) == not is_target(before.record, move, line)
  claim if answer_at(before.record, line)?.source == :memory { supports(after, line, fact) }
}

// A move that finds no earlier answer to strike costs nothing, however badly it goes.
pub proof fn nothing_is_lost_without_a_strike(before: [Entry], move: Move, after: [Entry]) {
  require extends(before, after) and strikes_as_due(before, move, after)
  require every line: Int {
    if is_target(before, move, line) { is_struck(before, line) }
  }

  claim every line: Int {
    every fact: Fact {
      if supports(before, line, fact) { supports(after, line, fact) }
    }
  }

  claim every exhibit: Exhibit {
    if is_in_evidence(before, exhibit) { is_in_evidence(after, exhibit) }
  }

  claim every pleaded: Claim {
    if is_supported(before, pleaded) { is_supported(after, pleaded) }
  }
}
