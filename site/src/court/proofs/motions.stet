// Which answers each move has to get struck (Rules 3, 8 and 9) or shaken (Rule 11), and what
// follows from that. `Hearing.play` is proved to keep to it.
import ../../case/challenges { Challenge }
import ../../case/claims { Claim }
import ../../case/exhibits { Exhibit, exhibit_for }
import ../../case/facts { Fact, basis_of, explained_by }
import ../../case/witnesses { Witness }
import ../cross { is_due, is_sound, pending_challenge, witnesses_due }
import ../findings { is_supported }
import ../hearing { Hearing, Move }
import ../record { Entry, answer_at, is_struck, was_shaken }
import ../support { has_attested, is_in_evidence, supports }

pub spec fn extends(before: [Entry], after: [Entry]) -> Bool {
  after.size >= before.size and after[..before.size] == before
}

// Whether a move draws a motion against an answer that's already on the record.
pub spec fn is_target(record: [Entry], move: Move, line: Int) -> Bool {
  answer = answer_at(record, line) else return false
  match move {
    :strike(chosen) => line == chosen
    :offer(exhibit) => answer.source == :notes and exhibit_for(answer.fact) == exhibit
    :rest => answer.source == :notes
    else => false
  }
}

// A move strikes its targets, any hearsay or guess that it has just drawn out, and nothing else.
// What was struck stays struck, unless the move reinstates it.
pub spec fn strikes_as_due(before: [Entry], move: Move, after: [Entry]) -> Bool {
  every line: Int {
    is_struck(after, line)
      == ((is_struck(before, line) and move != :reinstate(line))
        or is_target(before, move, line)
        or (line >= before.size and answer_at(after, line)?.source is some(:hearsay | :guess)))
  }
}

// Whether a move lets in a question to which this witness makes a concession about this fact.
pub spec fn draws_concession(record: [Entry], move: Move, witness: Witness, fact: Fact) -> Bool {
  challenge = pending_challenge(record) else return false
  challenge.response == :concedes
    and challenge.witness == witness
    and challenge.fact == fact
    and (move == :let_go or (move is :object(ground) and not is_sound(record, challenge, ground)))
}

pub spec fn shakes_as_due(before: [Entry], move: Move, after: [Entry]) -> Bool {
  every witness: Witness {
    every fact: Fact {
      was_shaken(after, witness, fact)
        == (was_shaken(before, witness, fact) or draws_concession(before, move, witness, fact))
    }
  }
}

spec fn draws_no_concession(record: [Entry], move: Move) -> Bool {
  every witness: Witness {
    every fact: Fact { not draws_concession(record, move, witness, fact) }
  }
}

// Apart from the witness's own concession about its fact, the opponent can cost you an answer only
// if it was read from notes.
pub proof fn opponent_takes_only_readings(
  before: Hearing,
  move: Move,
  after: [Entry],
  line: Int,
  fact: Fact,
) {
  require extends(before.record, after) and strikes_as_due(before.record, move, after)
  require shakes_as_due(before.record, move, after)
  require answer_at(before.record, line) is some(answer)
    and not draws_concession(before.record, move, answer.witness, fact)
  require move is not :strike(_) and supports(before.record, line, fact)
  claim supports(after, line, fact) == not is_target(before.record, move, line)
  claim if answer_at(before.record, line)?.source == :memory { supports(after, line, fact) }

  prove every witness: Witness {
    every given: Fact {
      if (basis_of(given) is none or explained_by(given) is not none)
          and has_attested(before.record, witness, given) {
        has_attested(after, witness, given)
      }
    }
  }
}

// A move that finds no earlier answer to strike and draws no concession costs nothing, however
// badly it goes.
pub proof fn nothing_is_lost_without_a_strike(before: [Entry], move: Move, after: [Entry]) {
  require extends(before, after) and strikes_as_due(before, move, after)
  require shakes_as_due(before, move, after) and draws_no_concession(before, move)
  require every line: Int {
    if is_target(before, move, line) { is_struck(before, line) }
  }

  claim every line: Int {
    every fact: Fact {
      if supports(before, line, fact) { supports(after, line, fact) }
    }
  }

  claim every exhibit: Exhibit {
    if is_in_evidence(before, exhibit) { is_in_evidence(after, exhibit) }
  }

  claim every pleaded: Claim {
    if is_supported(before, pleaded) { is_supported(after, pleaded) }
  }
}

// Mr. Pruitt's motions, as the lawyer rests, can't give him more to ask.
pub proof fn motions_make_nothing_due(before: [Entry], after: [Entry]) {
  require after.size >= before.size and after[..before.size] == before
  require every line in before.size..after.size {
    after[line] is :requested(:strike(_, _)) | :ruled(:struck(_, _))
  }

  claim if witnesses_due(before).is_empty() { witnesses_due(after).is_empty() }

  prove every challenge: Challenge {
    if is_due(after, challenge) { is_due(before, challenge) }
  }
}
