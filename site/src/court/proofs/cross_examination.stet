// In a hearing with cross-examination, no answer reaches the findings without facing it.
import ../../case/challenges { Challenge }
import ../../case/exhibits { exhibit_for }
import ../../case/facts { explanation_of }
import ../cross { has_cross, is_due }
import ../hearing { Hearing }
import ../record { Entry, answer_at, has_rested, on_stand, was_shown }
import ../rulings { ruling_due }
import ../support { attests, has_attested, supports }
import ./procedure { is_in_order }

pub proof fn what_counts_has_faced_him(hearing: Hearing, line: Int, challenge: Challenge) {
  spec entries = hearing.record

  require has_cross(entries) and has_rested(entries)
  require supports(entries, line, challenge.fact)
  require answer_at(entries, line)?.witness == challenge.witness

  // The witness replied, unless the question was rightly stopped as a guess or hearsay.
  claim entries.has(:replied(challenge))
    or (challenge.is_secondhand and entries.has(:objected(challenge, :secondhand, true)))

  claim if entries.has(:replied(challenge)) and challenge.response == :concedes {
    explanation_of(challenge.fact) is some(explanation)
      and any other in 0..entries.size { attests(entries, other, challenge.witness, explanation) }
  }

  // Nothing was due as the lawyer rested. Yet the witness had answered on this fact, and so had
  // seen its exhibit, which leaves only that the question was settled.
  spec before = entries[..entries.size - 1]
  prove is_in_order(before, :rested)
  prove line < before.size and attests(before, line, challenge.witness, challenge.fact)
  answers_come_from_the_stand(hearing, line)
  prove not is_due(before, challenge)
  prove if exhibit_for(challenge.fact) is some(exhibit) {
    was_shown(before, exhibit, :witness(challenge.witness))
  }

  prove before.any(it => it is :answered(answer) and answer.witness == challenge.witness)
  prove has_attested(before, challenge.witness, challenge.fact)
  prove every at in 0..entries.size {
    if entries[at] == :objected(challenge, :secondhand, true) { challenge.is_secondhand }
  } by {
    objections_get_their_due(hearing, at)
  }

  prove every at in 0..entries.size {
    if entries[at] == :replied(challenge) and challenge.response == :concedes {
      entries.has(:ruled(:shaken(challenge.witness, challenge.fact)))
    }
  } by {
    // A concession is ruled on at the next line.
    concessions_are_ruled_on(hearing, at)
  }
}

// The ruling on an objection of the lawyer's depends only on the lines before it.
pub proof fn objections_get_their_due(hearing: Hearing, line: Int) {
  require 0 <= line < hearing.record.size

  spec before = hearing.record[..line]
  claim if hearing.record[line] is :objected(challenge, ground, is_sustained) {
    before.last() == Entry.challenged(challenge) and match ground {
      :leading => not is_sustained and ground.rule.number() == 11
      :secondhand =>
        is_sustained == (challenge is :receptionist | :neighbors) and ground.rule.number() == 3
      :beyond_direct => is_sustained != has_attested(before, challenge.witness, challenge.fact)
        and ground.rule.number() == 11
    }
  }
}

pub proof fn concessions_are_ruled_on(hearing: Hearing, line: Int) {
  require 0 <= line < hearing.record.size
  claim if hearing.record[line] is :replied(challenge) and challenge.response == :concedes {
    hearing.record.get(line + 1) == Entry.ruled(:shaken(challenge.witness, challenge.fact))
  }
}

// He asks only where the judge has announced it, and never a question that has had its reply.
pub proof fn he_asks_only_what_is_due(hearing: Hearing, line: Int, challenge: Challenge) {
  require 0 <= line < hearing.record.size and hearing.record[line] == :challenged(challenge)

  spec before = hearing.record[..line]
  claim hearing.record[0] == :announced and on_stand(before) == challenge.witness
  claim not before.has(:replied(challenge))
  claim not before.has(:objected(challenge, :secondhand, true))
  claim if before.has(:objected(challenge, :beyond_direct, true)) {
    has_attested(before, challenge.witness, challenge.fact)
  }

  prove is_in_order(before, :challenged(challenge))
}

// A witness answers, or looks at an exhibit, only from the stand, and is asked about an exhibit
// only once they have seen it.
proof fn answers_come_from_the_stand(hearing: Hearing, line: Int) {
  require 0 <= line < hearing.record.size

  spec entries = hearing.record
  spec before = entries[..line]
  claim if entries[line] is :shown(_, :witness(witness)) { on_stand(before) == witness }
  claim if entries[line] is :answered(answer) {
    on_stand(before) == answer.witness
      and if exhibit_for(answer.fact) is some(exhibit) {
        was_shown(before, exhibit, :witness(answer.witness))
      }
  }

  prove is_in_order(before, entries[line])
  if entries[line] is not :answered(_) | :shown(_, _) { return }
  spec asked = if before.last() == Entry.ruled(:overruled) { line - 2 } else { line - 1 }
  prove asked >= 0 and entries[asked] is :requested(_)
  prove is_in_order(entries[..asked], entries[asked])
  prove on_stand(before) == on_stand(entries[..asked])
  prove ruling_due(entries[..asked + 1]) is not some(:sustained(_))
}

// Only a reinstatement can leave a witness to be recalled.
pub proof fn nobody_leaves_with_a_question_due(hearing: Hearing, size: Int, challenge: Challenge) {
  require has_cross(hearing.record) and 0 <= size <= hearing.record.size

  spec so_far = hearing.record[..size]
  claim if is_due(so_far, challenge) and so_far.all(it => it is not :ruled(:reinstated(_))) {
    on_stand(so_far) == challenge.witness
  }

  if size == 0 { return }
  nobody_leaves_with_a_question_due(hearing, size - 1, challenge)
  answers_come_from_the_stand(hearing, size - 1)
  spec before = hearing.record[..size - 1]
  spec entry = hearing.record[size - 1]

  only_the_witness_makes_it_due(before, so_far, entry, challenge)
}

// What one more line does to a question, and to who is on the stand.
proof fn only_the_witness_makes_it_due(
  before: [Entry],
  after: [Entry],
  entry: Entry,
  challenge: Challenge,
) {
  require after == before + [entry]
  claim if entry is not :called(_) { on_stand(after) == on_stand(before) }
  claim if is_due(after, challenge) and not is_due(before, challenge) {
    match entry {
      :answered(answer) => answer.witness == challenge.witness
      :shown(_, audience) => audience == :witness(challenge.witness)
      :ruled(:reinstated(line)) => answer_at(before, line)?.witness == challenge.witness
      else => false
    }
  }
}
