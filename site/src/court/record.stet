// The record is a list of entries: everything that was said or done in the room, in order. A line
// is a position in that list. Nothing is ever erased, so a strike is one more entry, and so is
// its undoing.
import ../case/challenges { Challenge, Ground }
import ../case/exhibits { Exhibit }
import ../case/facts { Fact }
import ../case/questions { Question }
import ../case/rules { Rule }
import ../case/sources { Source }
import ../case/witnesses { Witness }

pub type Entry =
  | called(Witness)
  | marked(Exhibit)
  | requested(Request)
  | ruled(Ruling)
  | shown(Exhibit, Audience)
  | answered(Answer)
  | rested
  | reopened
  // The rest are found only in a hearing with cross-examination.
  | announced
  | passed
  | challenged(Challenge)
  // The lawyer's objection shares a line with its ruling.
  | objected(Challenge, Ground, is_sustained: Bool)
  | replied(Challenge)
  | nothing_further

pub type Party = tenant | landlord
pub type Audience = witness(Witness) | opponent

// Something that counsel tries to do, which may call for a ruling.
pub type Request =
  | show(Exhibit, Audience)
  | ask(Witness, Question)
  | offer(Exhibit)
  | strike(line: Int, party: Party)
  | reinstate(line: Int)

pub data Answer { witness: Witness, fact: Fact, source: Source, words: Text }

pub type Ruling =
  | sustained(Objection)
  | overruled
  | admitted(Exhibit)
  | struck(line: Int, rule: Rule)
  | reinstated(line: Int)
  | restored(Exhibit, line: Int)
  | shaken(Witness, Fact)

pub type Objection =
  | unmarked(Exhibit)
  | not_shown(Exhibit, Audience)
  | leading(Question)
  | secondhand(Question)
  | no_basis(Witness, Fact)
  | no_foundation(Exhibit, List<Fact>)

// The printed rule that a ruling cites.
pub fn Ruling.rule(self) -> Rule {
  match self {
    :sustained(:unmarked(_) | :not_shown(_, _)) => :handling
    :sustained(:leading(_)) | :overruled => :leading
    :sustained(:secondhand(_)) => :knowledge
    :sustained(:no_basis(_, _)) => :basis
    :sustained(:no_foundation(exhibit, _)) | :admitted(exhibit) => exhibit.rule
    :struck(_, rule) => rule
    :reinstated(_) | :restored(_, _) => :striking
    :shaken(_, _) => :cross
  }
}

pub fn answer_at(record: [Entry], line: Int) -> read Answer? {
  claim (result is none) == (record.get(line) is not some(:answered(_)))
  claim if result is some(found) { record.get(line) == Entry.answered(found) }

  if 0 <= line < record.size and record[line] is :answered(answer) { answer } else { none }
}

pub fn on_stand(record: [Entry]) -> Witness? {
  // It's whoever was called last.
  claim (result is none) == every entry in record { entry is not :called(_) }
  claim if result is some(found) {
    any line in 0..record.size {
      record[line] == :called(found)
        and every later in line + 1..record.size { record[later] is not :called(_) }
    }
  }

  some(:called(witness)) = record.last_where(it => it is :called(_)) else return none
  witness
}

// In the order of their numbers.
pub fn marked_exhibits(record: [Entry]) -> List<Exhibit> {
  claim every exhibit: Exhibit { result.has(exhibit) == is_marked(record, exhibit) }

  record.filter_map(it => if it is :marked(exhibit) { some(exhibit) } else { none })
}

pub fn is_marked(record: [Entry], exhibit: Exhibit) -> Bool { record.has(:marked(exhibit)) }

pub fn was_shown(record: [Entry], exhibit: Exhibit, audience: Audience) -> Bool {
  record.has(:shown(exhibit, audience))
}

pub fn was_admitted(record: [Entry], exhibit: Exhibit) -> Bool {
  record.has(:ruled(:admitted(exhibit)))
}

// Whether the judge's latest word on a line struck it.
pub fn is_struck(record: [Entry], line: Int) -> Bool {
  record.last_where(it => it is :ruled(:struck(named, _) | :reinstated(named)) and named == line)
    is some(:ruled(:struck(_, _)))
}

// Whether a line stands struck on the lawyer's own motion. The rule that it was struck under
// doesn't tell, since either side may move against a reading from notes.
pub fn is_withdrawn(record: [Entry], line: Int) -> Bool {
  is_struck(record, line) and not record.has(:requested(:strike(line, :landlord)))
}

pub fn was_shaken(record: [Entry], witness: Witness, fact: Fact) -> Bool {
  record.has(:ruled(:shaken(witness, fact)))
}

pub fn has_rested(record: [Entry]) -> Bool { record.last() is some(:rested) }
