// What a concession does (Rule 11).
import ../case/facts { Fact }
import ../case/witnesses { Witness }
import ./record { Entry }
import ./striking { Fallout, compare }

// What is lost when a witness's answers on a fact are shaken.
pub fn cost_of_shaking(before: [Entry], witness: Witness, fact: Fact) -> Fallout {
  compare(before, before + [Entry.ruled(:shaken(witness, fact))])
}
