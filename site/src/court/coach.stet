// The supervising attorney, who has interviewed everyone and so knows whom to call.
import ../case/exhibits { Exhibit, exhibit_for }
import ../case/facts { Fact, basis_of, explanation_of }
import ../case/questions { Subject, open_question, subjects }
import ../case/testimony { personally_knows }
import ../case/witnesses { Witness }
import ./cross { best_objection, next_challenge, pending_challenge, witnesses_due }
import ./hearing { Move }
import ./record { Entry, answer_at, is_marked, on_stand, was_admitted, was_shown }
import ./support { has_attested, is_in_evidence, is_proved, is_shaken, supporting_lines }

// A good next move, on the `preferred` subject if that still needs work. None means all is done.
pub fn advise(record: [Entry], preferred: Subject) -> (Subject, Move)? {
  if pending_challenge(record) is some(challenge) {
    return (preferred, best_objection(record, challenge).map(it => Move.object(it)) else :let_go)
  }

  if move_to_mend(record) is some(move) { return (preferred, move) }

  // Once the witness has no more to give on the subject, whatever is due has to be faced.
  if witnesses_due(record) is [witness, ..]
      and next_move(record, preferred) is none | some(:call(_)) {
    return (preferred, if next_challenge(record) is none { :call(witness) } else { :pass })
  }

  for subject in [preferred] + subjects {
    if next_move(record, subject) is some(move) { return (subject, move) }
  }

  none
}

// Whether an exhibit has ever been in evidence with none of Mr. Pruitt's questions left to face.
pub fn has_secured_an_exhibit(record: [Entry]) -> Bool {
  for line, entry in record {
    if entry is not :ruled(:admitted(_) | :restored(_, _)) | :nothing_further { continue }
    so_far = record[..line + 1]
    if witnesses_due(so_far).is_empty() and Exhibit.all.any(it => is_in_evidence(so_far, it)) {
      return true
    }
  }

  false
}

// A concession is best explained at once, even if another witness could carry its fact.
fn move_to_mend(record: [Entry]) -> Move? {
  witness = try on_stand(record)
  fact = try Fact.all.first_where(
    it => is_shaken(record, witness, it) and has_attested(record, witness, basis_of(it) else it)
  )
  :ask(open_question(try explanation_of(fact)))
}

fn next_move(record: [Entry], subject: Subject) -> Move? {
  :exhibit(exhibit) = subject else return move_to_prove(record, subject)
  if on_stand(record) is none { return move_to_prove(record, subject) }
  if not is_marked(record, exhibit) { return :mark(exhibit) }
  if not was_shown(record, exhibit, :opponent) { return :show_opponent(exhibit) }
  if move_to_prove(record, subject) is some(move) { return move }
  if was_admitted(record, exhibit) { none } else { :offer(exhibit) }
}

// Gets all that the witness on the stand can give before calling anyone else.
fn move_to_prove(record: [Entry], subject: Subject) -> Move? {
  missing = subject.facts().filter(fact => needs_work(record, fact))
  if missing.is_empty() { return none }
  if on_stand(record) is some(witness) {
    known = missing.first_where(fact => personally_knows(witness, fact))
    if known is some(fact) { return move_to_draw_out(record, witness, fact) }
  }

  :call(try Witness.all.max_by(who => missing.count(fact => personally_knows(who, fact))))
}

// An answer read from notes is left for the opponent to attack at the offer, which is a lesson. But
// after an admission he would attack it as the lawyer rests, when it's too late to ask again.
fn needs_work(record: [Entry], fact: Fact) -> Bool {
  if exhibit_for(fact) is some(exhibit) and was_admitted(record, exhibit) {
    return supporting_lines(record, fact).all(line => answer_at(record, line)?.source == :notes)
  }

  not is_proved(record, fact)
}

fn move_to_draw_out(record: [Entry], witness: Witness, fact: Fact) -> Move {
  if exhibit_for(fact) is some(exhibit) and not was_shown(record, exhibit, :witness(witness)) {
    return :show_witness(exhibit)
  }

  if basis_of(fact) is some(basis) and not has_attested(record, witness, basis) {
    return :ask(open_question(basis))
  }

  :ask(open_question(fact))
}
