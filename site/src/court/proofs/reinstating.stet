// What reinstating an answer does (Rule 9), with the proof that it does no more and no less.
import ../../case/claims { Claim }
import ../../case/exhibits { Exhibit }
import ../../case/facts { Fact }
import ../findings { is_supported }
import ../hearing { Hearing, is_possible }
import ../record { Entry, answer_at, is_struck }
import ../rulings { ruling_due }
import ../support { is_in_evidence, supports }
import ./procedure { is_carried_out, is_in_order }
import ./strikes { is_independent, is_strike_of, leaves_what_is_independent }

// Whether `after` is `before` with a request to reinstate `line`, its ruling, and at most a ruling
// that restores an exhibit with that line.
pub spec fn is_reinstatement_of(before: [Entry], after: [Entry], line: Int) -> Bool {
  before.size + 2 <= after.size <= before.size + 3
    and after[..before.size] == before
    and after[before.size] == :requested(:reinstate(line))
    and after[before.size + 1] == :ruled(:reinstated(line))
    and if after.size == before.size + 3 {
      after[before.size + 2] is :ruled(:restored(_, named)) and named == line
    }
}

// What counted before is just what counts now with no help from the reinstated answer.
pub proof fn gives_back_only_its_support(before: [Entry], after: [Entry], reinstated: Int) {
  require is_struck(before, reinstated) and is_reinstatement_of(before, after, reinstated)
  claim not is_struck(after, reinstated)
  claim every fact: Fact {
    every line: Int {
      supports(before, line, fact) == is_independent(after, line, fact, [reinstated])
    }
  }

  leaves_what_is_independent(after, before, [reinstated])
}

// A learner who strikes an answer just to see what falls can always have it back, and loses
// nothing.
pub proof fn a_strike_can_be_undone(hearing: Hearing, struck: [Entry], after: [Entry], line: Int) {
  spec before = hearing.record

  require is_possible(before, :strike(line))
  require is_strike_of(before, struck, line) and is_carried_out(before, :strike(line), struck)

  claim is_possible(struck, :reinstate(line))
  claim if is_reinstatement_of(struck, after, line) { stand_alike(before, after) }

  his_strikes_are_final(hearing, before.size, line)
  if is_reinstatement_of(struck, after, line) { undoes_the_strike(before, struck, after, line) }
}

spec fn stand_alike(before: [Entry], after: [Entry]) -> Bool {
  (every fact: Fact {
    every line: Int { supports(after, line, fact) == supports(before, line, fact) }
  })
    and (every exhibit: Exhibit {
      is_in_evidence(after, exhibit) == is_in_evidence(before, exhibit)
    })
    and every pleaded: Claim {
      is_supported(after, pleaded) == is_supported(before, pleaded)
    }
}

proof fn undoes_the_strike(before: [Entry], struck: [Entry], after: [Entry], line: Int) {
  require not is_struck(before, line)
  require is_strike_of(before, struck, line) and is_reinstatement_of(struck, after, line)
  claim stand_alike(before, after)

  prove every other: Int { answer_at(after, other) == answer_at(before, other) }
  prove every other: Int { is_struck(after, other) == is_struck(before, other) }
}

// Once the opponent's motion against an answer has been ruled on, the answer is struck for good.
pub proof fn his_strikes_are_final(hearing: Hearing, size: Int, line: Int) {
  require 0 <= size <= hearing.record.size

  spec so_far = hearing.record[..size]
  spec motion = Entry.requested(:strike(line, :landlord))
  claim if so_far.has(motion) and so_far.last() != motion {
    is_struck(so_far, line) and so_far.last() != Entry.requested(:reinstate(line))
  }

  if size == 0 { return }
  his_strikes_are_final(hearing, size - 1, line)
  spec before = hearing.record[..size - 1]
  prove is_in_order(before, so_far[size - 1])
  prove ruling_due(before) == if so_far[size - 1] is :ruled(ruling) { some(ruling) } else { none }
  prove if size > 1 { is_in_order(hearing.record[..size - 2], before[size - 2]) }
}
