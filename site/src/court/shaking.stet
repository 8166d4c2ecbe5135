// What a concession does (Rule 11).
import ../case/exhibits { Exhibit }
import ../case/facts { Fact }
import ../case/witnesses { Witness }
import ./fallout { Fallout, compare }
import ./proofs/concessions {
  is_hit, outlasts_shaking, survives_shaking, takes_exactly_its_support,
}
import ./record { Entry }
import ./support { is_in_evidence, is_proved, supports }

// What is lost when a witness's answers on a fact are shaken.
pub fn fallout_of_shaking(before: [Entry], witness: Witness, conceded: Fact) -> Fallout {
  claim result.exhibits == Exhibit.all.filter(
    it => is_in_evidence(before, it) and not survives_shaking(before, it, witness, conceded)
  )
  claim every fact: Fact {
    result.facts.has(fact)
      == (is_proved(before, fact) and not outlasts_shaking(before, fact, witness, conceded))
  }

  claim every fact: Fact {
    result.kept.has(fact)
      == (outlasts_shaking(before, fact, witness, conceded) and any line in 0..before.size {
        supports(before, line, fact) and is_hit(before, line, witness, conceded)
      })
  }

  after = before + [Entry.ruled(:shaken(witness, conceded))]
  proof takes_exactly_its_support(before, after, witness, conceded)
  compare(before, after)
}
