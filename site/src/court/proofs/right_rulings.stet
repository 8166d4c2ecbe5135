// What the printed rules ask of a ruling. `ruling_due` is proved to keep to this.
import ../../case/exhibits { Exhibit, exhibit_for, required_facts }
import ../../case/facts { Fact, basis_of }
import ../../case/rules { Rule }
import ../../case/witnesses { Witness }
import ../record {
  Audience, Entry, Objection, Request, Ruling, answer_at, is_marked, is_struck, was_admitted,
  was_shown,
}
import ../support { has_attested, is_in_evidence, is_proved }

// What the printed rules allow, said without regard to which objection comes first.
pub spec fn is_proper(record: [Entry], request: Request) -> Bool {
  match request {
    :show(exhibit, _) => is_marked(record, exhibit)
    :ask(witness, question) => {
      has_exhibit = if exhibit_for(question.fact) is some(exhibit) {
        is_marked(record, exhibit) and was_shown(record, exhibit, :witness(witness))
      }

      has_basis = if basis_of(question.fact) is some(basis) { has_attested(record, witness, basis) }
      has_exhibit and has_basis and question.form is :open | :neutral
    }
    :offer(exhibit) => is_marked(record, exhibit)
      and was_shown(record, exhibit, :opponent)
      and required_facts(exhibit).all(fact => is_proved(record, fact))
    :strike(_, _) | :reinstate(_) => true
  }
}

pub proof fn a_request_proves_nothing(before: [Entry], after: [Entry], request: Request) {
  require after == before + [Entry.requested(request)]
  claim is_proper(after, request) == is_proper(before, request)

  prove every line: Int { is_struck(after, line) == is_struck(before, line) }
  prove every line: Int { answer_at(after, line) == answer_at(before, line) }
  prove every witness: Witness {
    every fact: Fact {
      has_attested(after, witness, fact) == has_attested(before, witness, fact)
    }
  }

  prove every fact: Fact { is_proved(after, fact) == is_proved(before, fact) }
}

// The exhibit that a request shows, asks about or offers.
spec fn exhibit_in(request: Request) -> Exhibit? {
  match request {
    :show(exhibit, _) | :offer(exhibit) => exhibit
    :ask(_, question) => exhibit_for(question.fact)
    :strike(_, _) | :reinstate(_) => none
  }
}

// Who has to have seen that exhibit first.
spec fn audience_of(request: Request) -> Audience? {
  match request {
    :ask(witness, _) => :witness(witness)
    :offer(_) => :opponent
    :show(_, _) | :strike(_, _) | :reinstate(_) => none
  }
}

// Whether a request really has the fault that an objection names.
pub spec fn has_fault(record: [Entry], request: Request, objection: Objection) -> Bool {
  match objection {
    :unmarked(exhibit) => exhibit_in(request) == exhibit and not is_marked(record, exhibit)
    :not_shown(exhibit, audience) => exhibit_in(request) == exhibit
      and audience_of(request) == audience
      and not was_shown(record, exhibit, audience)
    :leading(question) =>
      request is :ask(_, asked) and asked == question and question.form is :leading(_)
    :secondhand(question) =>
      request is :ask(_, asked) and asked == question and question.form is :secondhand(_)
    :no_basis(witness, basis) => request is :ask(asked, question)
      and asked == witness
      and basis_of(question.fact) == basis
      and not has_attested(record, witness, basis)
    :no_foundation(exhibit, missing) => request == :offer(exhibit)
      and not missing.is_empty()
      and every fact: Fact {
        missing.has(fact) == (required_facts(exhibit).has(fact) and not is_proved(record, fact))
      }
  }
}

// Whether a printed rule deals with a ruling. This is taken from the rules' wording, and on purpose
// uses neither `Ruling.rule` nor the exhibits' table, which it checks.
pub spec fn governs(rule: Rule, record: [Entry], ruling: Ruling) -> Bool {
  offered: Exhibit? = match ruling {
    :admitted(exhibit) | :sustained(:no_foundation(exhibit, _)) => exhibit
    else => none
  }

  struck = if ruling is :struck(line, _) { answer_at(record, line)?.source } else { none }
  match rule {
    :handling => ruling is :sustained(:unmarked(_) | :not_shown(_, _))
    :leading => ruling is :sustained(:leading(_)) | :overruled
    :knowledge => ruling is :sustained(:secondhand(_)) or struck is some(:hearsay | :guess)
    :basis => ruling is :sustained(:no_basis(_, _))
    :letters => offered is some(:letter | :note)
    :photographs => offered is some(:photograph)
    :receipts => offered is some(:receipt)
    :memory => struck is some(:notes)
    :striking => struck is some(:memory | :nothing) or ruling is :reinstated(_) | :restored(_, _)
    :findings => false
    :cross => ruling is :shaken(_, _)
  }
}

// Whether the last entry gives or reinstates an answer that puts a set-aside exhibit back in
// evidence.
pub spec fn brings_back(record: [Entry], exhibit: Exhibit) -> Bool {
  record.last() is some(:answered(_) | :ruled(:reinstated(_)))
    and was_admitted(record[..record.size - 1], exhibit)
    and not is_in_evidence(record[..record.size - 1], exhibit)
    and is_in_evidence(record, exhibit)
}

pub spec fn as_ruling(entry: Entry) -> Ruling? {
  if entry is :ruled(ruling) { ruling } else { none }
}
