// The judge. This file sees the record and the printed rules, and not what any witness knows.
import ../case/exhibits { Exhibit, exhibit_for }
import ../case/facts { Fact, basis_of }
import ../case/questions { Question }
import ../case/rules { Rule }
import ../case/sources { Source }
import ../case/witnesses { Witness }
import ./proofs/counting { has_just_come_in, proves_only_what_it_bears_on }
import ./proofs/right_rulings { brings_back, governs, has_fault, is_proper }
import ./record { Entry, Objection, Ruling, answer_at, is_marked, is_struck, was_shown }
import ./support { has_attested, is_in_evidence, missing_facts }

// The ruling that the record's last entry calls for, if any.
pub fn ruling_due(record: [Entry]) -> Ruling? {
  claim (result is some(:sustained(_)))
    == (record.last() is some(:requested(made)) and not is_proper(record, made))
  claim every exhibit: Exhibit {
    (result == Ruling.admitted(exhibit))
      == (record.last() == Entry.requested(:offer(exhibit)) and is_proper(record, :offer(exhibit)))
  }

  claim (result == Ruling.overruled)
    == (record.last() is some(:requested(:ask(witness, question)))
      and question.form == :neutral
      and is_proper(record, :ask(witness, question)))

  // A motion to strike an answer is always granted, and nothing is struck without one.
  claim every line: Int {
    (result is some(:struck(struck, _)) and struck == line)
      == (record.last() is some(:requested(:strike(moved, _)))
        and moved == line
        and answer_at(record, line) is not none)
  }

  // So is a request to reinstate one. Which can be made is left to `is_in_order`.
  claim every line: Int {
    (result == Ruling.reinstated(line)) == (record.last() == Entry.requested(:reinstate(line)))
  }

  // An exhibit is restored just when the last entry brings it back, and the ruling names the
  // answer.
  claim every exhibit: Exhibit {
    (result is some(:restored(restored, _)) and restored == exhibit) == brings_back(record, exhibit)
  }

  claim if result is some(:restored(_, line)) { has_just_come_in(record, line) }

  // Testimony is shaken just after a concession, and only that witness's on that fact.
  claim every witness: Witness {
    every fact: Fact {
      (result == Ruling.shaken(witness, fact))
        == (record.last() is some(:replied(challenge))
          and challenge.response == :concedes
          and challenge.witness == witness
          and challenge.fact == fact)
    }
  }

  // The lawyer is never sent to mend the wrong thing, or to read the wrong rule.
  claim if result is some(:sustained(objection)) {
    record.last() is some(:requested(made)) and has_fault(record, made, objection)
  }

  claim if result is some(ruling) { governs(ruling.rule(), record, ruling) }

  if record.last() is some(:answered(_)) { return rule_on_answer(record, record.size - 1) }
  if record.last() is some(:ruled(:reinstated(line))) { return rule_on_answer(record, line) }
  if record.last() is some(:replied(challenge)) and challenge.response == :concedes {
    return :shaken(challenge.witness, challenge.fact)
  }

  some(:requested(request)) = record.last() else return none
  match request {
    :show(exhibit, _) if is_marked(record, exhibit) => none
    :show(exhibit, _) => :sustained(:unmarked(exhibit))
    :ask(witness, question) => rule_on_question(record, witness, question)
    :offer(exhibit) => rule_on_offer(record, exhibit)
    :strike(line, _) => :struck(line, ground_to_strike((try answer_at(record, line)).source))
    :reinstate(line) => :reinstated(line)
  }
}

fn rule_on_question(record: [Entry], witness: Witness, question: Question) -> Ruling? {
  if objection_to(record, witness, question) is some(objection) { return :sustained(objection) }
  if question.form == :neutral { :overruled } else { none }
}

fn objection_to(record: [Entry], witness: Witness, question: Question) -> Objection? {
  if exhibit_for(question.fact) is some(exhibit) {
    if not is_marked(record, exhibit) { return :unmarked(exhibit) }
    if not was_shown(record, exhibit, :witness(witness)) {
      return :not_shown(exhibit, :witness(witness))
    }
  }

  if question.form is :leading(_) { return :leading(question) }
  if question.form is :secondhand(_) { return :secondhand(question) }
  basis = try basis_of(question.fact)
  if has_attested(record, witness, basis) { none } else { :no_basis(witness, basis) }
}

fn rule_on_offer(record: [Entry], exhibit: Exhibit) -> Ruling {
  if not is_marked(record, exhibit) { return :sustained(:unmarked(exhibit)) }
  if not was_shown(record, exhibit, :opponent) { return :sustained(:not_shown(exhibit, :opponent)) }
  missing = missing_facts(record, exhibit)
  if missing.is_empty() { :admitted(exhibit) } else { :sustained(:no_foundation(exhibit, missing)) }
}

fn rule_on_answer(record: [Entry], line: Int) -> Ruling? {
  proved require has_just_come_in(record, line)
  claim result is none | some(:restored(_, _))
  claim if result is some(:restored(_, named)) { named == line }
  claim every exhibit: Exhibit {
    (result == Ruling.restored(exhibit, line)) == brings_back(record, exhibit)
  }

  before = record[..record.size - 1]
  answer = answer_at(record, line) else {
    prove every other: Int { answer_at(record, other) == answer_at(before, other) }
    prove every other: Int {
      if other != line { is_struck(record, other) == is_struck(before, other) }
    }

    return none
  }

  // No answer bears on two exhibits, so one ruling is enough.
  proof proves_only_what_it_bears_on(record, line, answer)

  // In a long hearing most answers add nothing, which is quick to see.
  if not answer.source.is_firsthand() { return none }
  if has_attested(before, answer.witness, answer.fact) { return none }
  for exhibit in Exhibit.all {
    if not is_in_evidence(before, exhibit) and is_in_evidence(record, exhibit) {
      return :restored(exhibit, line)
    }
  }

  none
}

table ground_to_strike(source: Source) -> Rule {
  :hearsay or :guess  => :knowledge
  :notes              => :memory
  :memory or :nothing => :striking
}
