// What holds of every answer on the record. `Hearing` is proved to keep to this.
import ../../case/exhibits { exhibit_for }
import ../../case/facts { basis_of, explained_by }
import ../../case/testimony { personally_knows, reply }
import ../record { Entry }

pub spec fn is_honest(entry: Entry) -> Bool {
  if entry is :answered(answer) and answer.source.is_firsthand() {
    personally_knows(answer.witness, answer.fact)
  }
}

pub spec fn is_as_given(entry: Entry) -> Bool {
  if entry is :answered(answer) {
    any is_repeat: Bool {
      given = reply(answer.witness, answer.fact, is_repeat)
      answer.source == given.source and answer.words == given.words
    }
  }
}

// Notes are read only for an exhibit's own facts, and never for how a witness knows or for an
// explanation. So the opponent finds every reading by going through the exhibits, and no other
// answer falls with one.
pub spec fn is_open_to_attack(entry: Entry) -> Bool {
  if entry is :answered(answer) and answer.source == :notes {
    exhibit_for(answer.fact) is not none
      and basis_of(answer.fact) is not none
      and explained_by(answer.fact) is none
  }
}
