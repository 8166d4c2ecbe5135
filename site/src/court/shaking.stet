// What a concession does (Rule 11), with the proof that it does no more and no less.
import ../case/claims { Claim }
import ../case/exhibits { Exhibit, required_facts }
import ../case/facts { Fact, explanation_of }
import ../case/witnesses { Witness }
import ./record { Entry, answer_at, was_admitted }
import ./striking { Fallout, compare }
import ./support { has_attested, is_in_evidence, is_proved, supports }

// What is lost when a witness's answers on a fact are shaken.
pub fn cost_of_shaking(before: [Entry], witness: Witness, conceded: Fact) -> Fallout {
  claim result.exhibits == Exhibit.all.filter(
    it => is_in_evidence(before, it) and not survives_shaking(before, it, witness, conceded)
  )
  claim every fact: Fact {
    result.facts.has(fact)
      == (is_proved(before, fact) and not stays_proved(before, fact, witness, conceded))
  }

  claim every fact: Fact {
    result.kept.has(fact)
      == (stays_proved(before, fact, witness, conceded) and any line in 0..before.size {
        supports(before, line, fact) and is_hit(before, line, witness, conceded)
      })
  }

  after = before + [Entry.ruled(:shaken(witness, conceded))]
  proof takes_exactly_its_support(before, after, witness, conceded)
  compare(before, after)
}

// Whether a line is an answer of this witness's on the conceded fact, with no explanation standing.
spec fn is_hit(record: [Entry], line: Int, witness: Witness, conceded: Fact) -> Bool {
  answer_at(record, line) is some(answer)
    and answer.witness == witness
    and answer.fact == conceded
    and explanation_of(conceded) is some(explanation)
    and not has_attested(record, witness, explanation)
}

spec fn stays_proved(record: [Entry], fact: Fact, witness: Witness, conceded: Fact) -> Bool {
  any line in 0..record.size {
    supports(record, line, fact) and not is_hit(record, line, witness, conceded)
  }
}

pub spec fn survives_shaking(
  record: [Entry],
  exhibit: Exhibit,
  witness: Witness,
  conceded: Fact,
) -> Bool {
  was_admitted(record, exhibit)
    and every fact in required_facts(exhibit) { stays_proved(record, fact, witness, conceded) }
}

pub proof fn takes_exactly_its_support(
  before: [Entry],
  after: [Entry],
  witness: Witness,
  conceded: Fact,
) {
  require after == before + [Entry.ruled(:shaken(witness, conceded))]
  claim every fact: Fact {
    every line: Int {
      supports(after, line, fact)
        == (supports(before, line, fact) and not is_hit(before, line, witness, conceded))
    }
  }

  claim every fact: Fact {
    is_proved(after, fact) == stays_proved(before, fact, witness, conceded)
  }

  claim every exhibit: Exhibit {
    is_in_evidence(after, exhibit) == survives_shaking(before, exhibit, witness, conceded)
  }
}

// Nothing else that's said on cross-examination changes what any line supports.
pub proof fn replies_prove_nothing(
  before: [Entry],
  after: [Entry],
  entry: Entry,
  line: Int,
  fact: Fact,
) {
  require after == before + [entry]
  require entry is :announced
    | :passed
    | :challenged(_)
    | :objected(_, _, _)
    | :replied(_)
    | :nothing_further
  claim supports(after, line, fact) == supports(before, line, fact)
}

// No exhibit and no claim asks for an explanation, so one proves nothing alone.
claim every fact: Fact {
  if explanation_of(fact) is some(explanation) {
    Exhibit.all.all(it => not required_facts(it).has(explanation))
      and Claim.all.all(it => it.testimony != explanation)
  }
}
