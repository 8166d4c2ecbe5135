// What can never happen in a hearing, whatever moves are made.
import ../../case/exhibits { Exhibit, required_facts }
import ../../case/facts { Fact }
import ../../case/testimony { personally_knows }
import ../hearing { Hearing }
import ../record { answer_at, has_rested, is_marked, was_shown }
import ../support { has_attested, is_in_evidence, is_proved, supports }
import ./right_rulings { governs }

pub proof fn support_is_personal_knowledge(hearing: Hearing, line: Int, fact: Fact) {
  claim if supports(hearing.record, line, fact) {
    answer_at(hearing.record, line) is some(answer) and personally_knows(answer.witness, fact)
  }
}

pub proof fn every_ruling_cites_its_rule(hearing: Hearing, line: Int) {
  require 0 <= line < hearing.record.size
  claim if hearing.record[line] is :ruled(ruling) {
    governs(ruling.rule(), hearing.record[..line], ruling)
  }
}

pub proof fn leading_is_always_stopped(hearing: Hearing, line: Int) {
  require 0 <= line < hearing.record.size
  claim if hearing.record[line] is :requested(:ask(_, question)) and question.form is :leading(_) {
    line + 1 < hearing.record.size and hearing.record[line + 1] is :ruled(:sustained(_))
  }
}

pub proof fn admission_follows_its_foundation(hearing: Hearing, line: Int, exhibit: Exhibit) {
  require 0 <= line < hearing.record.size and hearing.record[line] == :ruled(:admitted(exhibit))

  spec before = hearing.record[..line]
  claim is_marked(before, exhibit) and was_shown(before, exhibit, :opponent)
  claim every fact in required_facts(exhibit) { is_proved(before, fact) }
}

pub proof fn findings_rest_on_memory(hearing: Hearing, line: Int, fact: Fact) {
  require has_rested(hearing.record) and supports(hearing.record, line, fact)
  claim hearing.record[line] is :answered(answer) and answer.source == :memory
}

// No amount of rephrasing takes the place of calling the one person who knows.
pub proof fn every_witness_is_needed(hearing: Hearing) {
  spec entries = hearing.record
  claim if is_in_evidence(entries, :letter) { has_attested(entries, :tavares, :letter_delivery) }
  claim if is_in_evidence(entries, :photograph) { has_attested(entries, :osei, :photo_maker) }
  claim if is_in_evidence(entries, :receipt) { has_attested(entries, :halloran, :receipt_routine) }
  claim if is_in_evidence(entries, :note) { has_attested(entries, :dudek, :note_author) }
}
