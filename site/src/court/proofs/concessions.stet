// A concession takes away just its witness's answers on its fact (Rule 11), and nothing else on
// cross-examination changes what is proved.
import ../../case/claims { Claim }
import ../../case/exhibits { Exhibit, required_facts }
import ../../case/facts { Fact, explanation_of }
import ../../case/witnesses { Witness }
import ../record { Entry, answer_at, was_admitted }
import ../support { has_attested, is_in_evidence, is_proved, supports }

// Whether a line is an answer of this witness's on the conceded fact, with no explanation standing.
pub spec fn is_hit(record: [Entry], line: Int, witness: Witness, conceded: Fact) -> Bool {
  answer_at(record, line) is some(answer)
    and answer.witness == witness
    and answer.fact == conceded
    and explanation_of(conceded) is some(explanation)
    and not has_attested(record, witness, explanation)
}

pub spec fn outlasts_shaking(
  record: [Entry],
  fact: Fact,
  witness: Witness,
  conceded: Fact,
) -> Bool {
  any line in 0..record.size {
    supports(record, line, fact) and not is_hit(record, line, witness, conceded)
  }
}

pub spec fn survives_shaking(
  record: [Entry],
  exhibit: Exhibit,
  witness: Witness,
  conceded: Fact,
) -> Bool {
  was_admitted(record, exhibit)
    and every fact in required_facts(exhibit) { outlasts_shaking(record, fact, witness, conceded) }
}

pub proof fn takes_exactly_its_support(
  before: [Entry],
  after: [Entry],
  witness: Witness,
  conceded: Fact,
) {
  require after == before + [Entry.ruled(:shaken(witness, conceded))]
  claim every fact: Fact {
    every line: Int {
      supports(after, line, fact)
        == (supports(before, line, fact) and not is_hit(before, line, witness, conceded))
    }
  }

  claim every fact: Fact {
    is_proved(after, fact) == outlasts_shaking(before, fact, witness, conceded)
  }

  claim every exhibit: Exhibit {
    is_in_evidence(after, exhibit) == survives_shaking(before, exhibit, witness, conceded)
  }
}

// Nothing else that's said on cross-examination changes what any line supports.
pub proof fn replies_prove_nothing(
  before: [Entry],
  after: [Entry],
  entry: Entry,
  line: Int,
  fact: Fact,
) {
  require after == before + [entry]
  require entry is :announced
    | :passed
    | :challenged(_)
    | :objected(_, _, _)
    | :replied(_)
    | :nothing_further
  claim supports(after, line, fact) == supports(before, line, fact)
}

// No exhibit and no claim asks for an explanation, so one proves nothing alone.
claim every fact: Fact {
  if explanation_of(fact) is some(explanation) {
    Exhibit.all.all(it => not required_facts(it).has(explanation))
      and Claim.all.all(it => it.testimony != explanation)
  }
}
