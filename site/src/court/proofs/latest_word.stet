// Someone who reads only the judge's rulings knows which exhibits are in evidence.
import ../../case/exhibits { Exhibit, required_facts }
import ../../case/facts { Fact }
import ../hearing { Hearing }
import ../record { Entry, answer_at, is_struck, was_admitted }
import ../rulings { ruling_due }
import ../support { is_in_evidence, is_proved }
import ./concessions { survives_shaking, takes_exactly_its_support }
import ./strikes { leaves_what_is_independent, secondhand_costs_nothing, stays_in_evidence }

// Whether the judge's latest word on an exhibit admitted or restored it. A strike sets aside what
// `fallout_of_striking` lists, except that one under Rule 3 says nothing about any exhibit. A
// Shaken ruling sets aside what `fallout_of_shaking` lists.
spec fn was_last_let_in(record: [Entry], exhibit: Exhibit) -> Bool {
  entry = record.last() else return false
  before = record[..record.size - 1]
  match entry {
    :ruled(:admitted(named) | :restored(named, _)) if named == exhibit => true
    :ruled(:struck(line, rule))
      if rule != :knowledge
        and is_in_evidence(before, exhibit)
        and not stays_in_evidence(before, exhibit, [line]) => false
    :ruled(:shaken(witness, fact))
      if is_in_evidence(before, exhibit) and not survives_shaking(before, exhibit, witness, fact) =>
        false
    else => was_last_let_in(before, exhibit)
  }
}

pub proof fn evidence_follows_the_latest_word(hearing: Hearing, exhibit: Exhibit) {
  claim is_in_evidence(hearing.record, exhibit) == was_last_let_in(hearing.record, exhibit)

  holds_up_to(hearing, hearing.record.size, exhibit)
}

// The two differ only between an answer, or its reinstatement, and the ruling that it calls for.
proof fn holds_up_to(hearing: Hearing, size: Int, exhibit: Exhibit) {
  require 0 <= size <= hearing.record.size

  spec so_far = hearing.record[..size]
  claim if not (ruling_due(so_far) is some(:restored(named, _)) and named == exhibit) {
    is_in_evidence(so_far, exhibit) == was_last_let_in(so_far, exhibit)
  }

  if size == 0 { return }
  holds_up_to(hearing, size - 1, exhibit)
  spec before = hearing.record[..size - 1]
  prove ruling_due(before) == if so_far[size - 1] is :ruled(ruling) { some(ruling) } else { none }
  only_some_lines_matter(so_far, exhibit)

  // A strike under Rule 3 names no exhibit, and needn't.
  if so_far[size - 1] is :ruled(:struck(line, _)) {
    secondhand_costs_nothing(before, line, exhibit)
  }
}

// What the last line does to an exhibit.
proof fn only_some_lines_matter(record: [Entry], exhibit: Exhibit) {
  require record.size > 0

  spec before = record[..record.size - 1]
  spec was_in = is_in_evidence(before, exhibit)
  spec is_in = is_in_evidence(record, exhibit)
  claim match record[record.size - 1] {
    :ruled(:admitted(named)) if named == exhibit => is_in
      == every fact in required_facts(exhibit) { is_proved(before, fact) }
    :ruled(:struck(line, _)) => is_in == (was_in and stays_in_evidence(before, exhibit, [line]))
    :ruled(:shaken(witness, fact)) =>
      is_in == (was_in and survives_shaking(before, exhibit, witness, fact))
    :answered(_) | :ruled(:reinstated(_)) => if was_in or not was_admitted(before, exhibit) {
      is_in == was_in
    }
    else => is_in == was_in
  }

  if record[record.size - 1] is :ruled(:shaken(witness, fact)) {
    takes_exactly_its_support(before, record, witness, fact)
    return
  }

  prove every line: Int {
    if line != record.size - 1 { answer_at(record, line) == answer_at(before, line) }
  }

  if record[record.size - 1] is :ruled(:struck(line, _)) {
    leaves_what_is_independent(before, record, [line])
    prove every fact: Fact {
      if is_proved(record, fact) { is_proved(before, fact) }
    }

    return
  }

  prove every line: Int {
    if is_struck(record, line) { is_struck(before, line) }
  }

  prove every fact: Fact {
    if is_proved(before, fact) { is_proved(record, fact) }
  }

  if record[record.size - 1] is :answered(_) | :ruled(:reinstated(_)) { return }
  prove every line: Int { is_struck(record, line) == is_struck(before, line) }
  prove every fact: Fact { is_proved(before, fact) == is_proved(record, fact) }
}
