// Which of Mr. Pruitt's questions are due, and which objections to them are sound (Rule 11).
import ../case/challenges { Challenge, Ground }
import ../case/exhibits { exhibit_for }
import ../case/facts { Fact, explained_by }
import ../case/questions { Question }
import ../case/witnesses { Witness }
import ./record { Entry, on_stand, was_shaken, was_shown }
import ./support { has_attested }

pub fn has_cross(record: [Entry]) -> Bool { record.first() is some(:announced) }

// The question that he has just asked, which the lawyer has to let go or object to.
pub fn pending_challenge(record: [Entry]) -> Challenge? {
  some(:challenged(challenge)) = record.last() else return none
  challenge
}

// The first question that's due for the witness on the stand.
pub fn next_challenge(record: [Entry]) -> Challenge? {
  claim (result is none) == every challenge: Challenge {
    not (has_cross(record) and on_stand(record) == challenge.witness and is_due(record, challenge))
  }

  claim if result is some(first) {
    on_stand(record) == first.witness and is_due(record, first) and every other: Challenge {
      if Int(other) < Int(first) and other.witness == first.witness { not is_due(record, other) }
    }
  }

  if not has_cross(record) { return none }
  witness = try on_stand(record)
  Challenge.all.first_where(it => it.witness == witness and is_due(record, it))
}

// Everyone who has a question due. That can be someone who has left the stand, since a reinstated
// answer brings back a question that was beyond the direct.
pub fn witnesses_due(record: [Entry]) -> List<Witness> {
  claim every witness: Witness {
    result.has(witness)
      == (has_cross(record) and any it: Challenge { it.witness == witness and is_due(record, it) })
  }

  if not has_cross(record) { return [] }
  Witness.all.filter(who => Challenge.all.any(it => it.witness == who and is_due(record, it)))
}

// While a question is due, the only call that can be made is to bring its witness back to face it.
pub fn may_call(record: [Entry], witness: Witness) -> Bool {
  due = witnesses_due(record)
  due.is_empty() or (due.has(witness) and next_challenge(record) is none)
}

pub fn is_due(record: [Entry], challenge: Challenge) -> Bool {
  witness = challenge.witness
  if not record.any(it => it is :answered(answer) and answer.witness == witness) { return false }
  if exhibit_for(challenge.fact) is some(exhibit)
      and not was_shown(record, exhibit, :witness(witness)) {
    return false
  }

  if is_settled(record, challenge) { return false }
  was_premature = record.has(:objected(challenge, :beyond_direct, true))
  not was_premature or has_attested(record, witness, challenge.fact)
}

// Whether he is done with a question for good.
pub fn is_settled(record: [Entry], challenge: Challenge) -> Bool {
  record.has(:replied(challenge)) or record.has(:objected(challenge, :secondhand, true))
}

// Whether the judge would sustain an objection.
pub fn is_sound(record: [Entry], challenge: Challenge, ground: Ground) -> Bool {
  match ground {
    :leading => false
    :secondhand => challenge.is_secondhand
    :beyond_direct => not has_attested(record, challenge.witness, challenge.fact)
  }
}

// Where two are sound, this is the one under Rule 3, which stops the question for good.
pub fn best_objection(record: [Entry], challenge: Challenge) -> Ground? {
  Ground.all.first_where(it => is_sound(record, challenge, it))
}

// A question on redirect is there only for a witness who has made the concession that it mends.
pub fn is_on_offer(record: [Entry], witness: Witness, question: Question) -> Bool {
  conceded = explained_by(question.fact) else return true
  was_shaken(record, witness, conceded)
}

pub fn redirect_questions(record: [Entry], witness: Witness) -> List<Question> {
  Question.all.filter(it => it.is_redirect() and is_on_offer(record, witness, it))
}

// The line at which a witness made a concession about a fact.
pub fn concession_line(record: [Entry], witness: Witness, fact: Fact) -> Int? {
  (try record.find(:ruled(:shaken(witness, fact)))) - 1
}
