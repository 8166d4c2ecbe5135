// The judge. This file sees the record and the printed rules, and not what any witness knows.
import ../case/exhibits { Exhibit, exhibit_for, required_facts }
import ../case/facts { basis_of }
import ../case/questions { Question }
import ../case/rules { Rule }
import ../case/sources { Source }
import ../case/witnesses { Witness }
import ./record { Entry, Objection, Request, Ruling, answer_at, is_marked, was_shown }
import ./support { has_attested, is_proved, missing_facts }

// What the printed rules allow, said without regard to which objection comes first.
spec fn is_proper(record: [Entry], request: Request) -> Bool {
  match request {
    :show(exhibit, _) => is_marked(record, exhibit)
    :ask(witness, question) => {
      has_exhibit = if exhibit_for(question.fact) is some(exhibit) {
        is_marked(record, exhibit) and was_shown(record, exhibit, :witness(witness))
      }

      has_basis = if basis_of(question.fact) is some(basis) { has_attested(record, witness, basis) }
      has_exhibit and has_basis and question.form is :open | :neutral
    }
    :offer(exhibit) => is_marked(record, exhibit)
      and was_shown(record, exhibit, :opponent)
      and required_facts(exhibit).all(fact => is_proved(record, fact))
    :strike(_, _) => true
  }
}

// The ruling that the record's last entry calls for, if any.
pub fn ruling_due(record: [Entry]) -> Ruling? {
  claim (result is some(:sustained(_)))
    == (record.last() is some(:requested(made)) and not is_proper(record, made))
  claim every exhibit: Exhibit {
    (result == Ruling.admitted(exhibit))
      == (record.last() == Entry.requested(:offer(exhibit)) and is_proper(record, :offer(exhibit)))
  }

  some(:requested(request)) = record.last() else return none
  match request {
    :show(exhibit, _) if is_marked(record, exhibit) => none
    :show(exhibit, _) => :sustained(:unmarked(exhibit))
    :ask(witness, question) => rule_on_question(record, witness, question)
    :offer(exhibit) => rule_on_offer(record, exhibit)
    :strike(line, _) => :struck(line, ground_to_strike((try answer_at(record, line)).source))
  }
}

fn rule_on_question(record: [Entry], witness: Witness, question: Question) -> Ruling? {
  if objection_to(record, witness, question) is some(objection) { return :sustained(objection) }
  if question.form == :neutral { :overruled } else { none }
}

fn objection_to(record: [Entry], witness: Witness, question: Question) -> Objection? {
  if exhibit_for(question.fact) is some(exhibit) {
    if not is_marked(record, exhibit) { return :unmarked(exhibit) }
    if not was_shown(record, exhibit, :witness(witness)) {
      return :not_shown(exhibit, :witness(witness))
    }
  }

  if question.form is :leading(_) { return :leading(question) }
  if question.form is :secondhand(_) { return :secondhand(question) }
  basis = try basis_of(question.fact)
  if has_attested(record, witness, basis) { none } else { :no_basis(witness, basis) }
}

fn rule_on_offer(record: [Entry], exhibit: Exhibit) -> Ruling {
  if not is_marked(record, exhibit) { return :sustained(:unmarked(exhibit)) }
  if not was_shown(record, exhibit, :opponent) { return :sustained(:not_shown(exhibit, :opponent)) }
  missing = missing_facts(record, exhibit)
  if missing.is_empty() { :admitted(exhibit) } else { :sustained(:no_foundation(exhibit, missing)) }
}

table ground_to_strike(source: Source) -> Rule {
  :hearsay or :guess  => :knowledge
  :notes              => :memory
  :memory or :nothing => :striking
}
