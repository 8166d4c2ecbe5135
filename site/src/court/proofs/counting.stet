// Which answers count, by the printed rules.
import ../../case/facts { Fact, basis_of, explanation_of }
import ../../case/witnesses { Witness }
import ../record { Answer, Entry, answer_at }
import ../support { attests, has_attested, is_proved, supports }

// Rules 3, 4, 9 and 11, read straight off the entries. They share no helper with the code, on
// purpose.
spec fn stands(record: [Entry], line: Int, witness: Witness, fact: Fact) -> Bool {
  0 <= line < record.size
    and record[line] is :answered(answer)
    and answer.witness == witness
    and answer.fact == fact
    and answer.source is :memory | :notes
    and every at in 0..record.size {
      if record[at] is :ruled(:struck(struck, _)) and struck == line {
        any later in at + 1..record.size { record[later] == :ruled(:reinstated(line)) }
      }
    }
}

spec fn counts_for(record: [Entry], line: Int, fact: Fact) -> Bool {
  any witness: Witness {
    stands(record, line, witness, fact)
      and if basis_of(fact) is some(basis) {
        any other in 0..record.size { stands(record, other, witness, basis) }
      }
      and if record.has(:ruled(:shaken(witness, fact)))
          and explanation_of(fact) is some(explanation) {
            any other in 0..record.size { stands(record, other, witness, explanation) }
          }
  }
}

pub proof fn support_follows_the_rules(record: [Entry], line: Int, witness: Witness, fact: Fact) {
  claim attests(record, line, witness, fact) == stands(record, line, witness, fact)
  claim supports(record, line, fact) == counts_for(record, line, fact)
}

// Whether the last entry gives or reinstates the answer at a line.
pub spec fn has_just_come_in(record: [Entry], line: Int) -> Bool {
  (record.last() is some(:answered(_)) and line == record.size - 1)
    or record.last() == Entry.ruled(:reinstated(line))
}

// A new or reinstated answer can prove its own fact, or those that rest on it, and a repeated one
// proves nothing.
pub proof fn proves_only_what_it_bears_on(record: [Entry], line: Int, answer: Answer) {
  require has_just_come_in(record, line) and answer_at(record, line) == answer

  spec before = record[..record.size - 1]
  claim every fact: Fact {
    if is_proved(record, fact) and not is_proved(before, fact) {
      (fact == answer.fact or basis_of(fact) == answer.fact or explanation_of(fact) == answer.fact)
        and answer.source.is_firsthand()
        and not has_attested(before, answer.witness, answer.fact)
    }
  }
}
