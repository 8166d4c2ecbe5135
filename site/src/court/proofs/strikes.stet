// A strike removes exactly the support that its answer gave (Rule 9), and no more.
import ../../case/claims { Claim }
import ../../case/exhibits { Exhibit, required_facts }
import ../../case/facts { Fact, basis_of, explanation_of }
import ../../case/witnesses { Witness }
import ../findings { is_supported }
import ../record { Entry, answer_at, is_struck, was_admitted, was_shaken }
import ../support { attests, is_in_evidence, is_proved, supports }

// Whether `after` is `before` with a motion to strike `line`, by either side, and its ruling.
pub spec fn is_strike_of(before: [Entry], after: [Entry], line: Int) -> Bool {
  after.size == before.size + 2
    and after[..before.size] == before
    and after[before.size] is :requested(_)
    and after[before.size + 1] is :ruled(:struck(struck, _))
    and struck == line
}

// Whether a line supports a fact with no help from the `struck` lines: it is another answer, and
// its witness has said how they know, and explained any concession, in other answers too.
pub spec fn is_independent(record: [Entry], line: Int, fact: Fact, struck: [Int]) -> Bool {
  answer = answer_at(record, line) else return false
  not struck.has(line)
    and attests(record, line, answer.witness, fact)
    and (if basis_of(fact) is some(basis) { stays_attested(record, answer.witness, basis, struck) })
    and if was_shaken(record, answer.witness, fact) and explanation_of(fact) is some(explanation) {
      stays_attested(record, answer.witness, explanation, struck)
    }
}

spec fn stays_attested(record: [Entry], witness: Witness, fact: Fact, struck: [Int]) -> Bool {
  any line in 0..record.size {
    not struck.has(line) and attests(record, line, witness, fact)
  }
}

pub spec fn stays_proved(record: [Entry], fact: Fact, struck: [Int]) -> Bool {
  any line in 0..record.size { is_independent(record, line, fact, struck) }
}

// Whether any of a fact's support depends on the `struck` lines.
pub spec fn leans_on(record: [Entry], fact: Fact, struck: [Int]) -> Bool {
  any line in 0..record.size {
    supports(record, line, fact) and not is_independent(record, line, fact, struck)
  }
}

pub spec fn stays_in_evidence(record: [Entry], exhibit: Exhibit, struck: [Int]) -> Bool {
  was_admitted(record, exhibit)
    and every fact in required_facts(exhibit) { stays_proved(record, fact, struck) }
}

pub spec fn stays_supported(record: [Entry], pleaded: Claim, struck: [Int]) -> Bool {
  (any exhibit in pleaded.exhibits { stays_in_evidence(record, exhibit, struck) })
    and if pleaded.testimony is some(fact) { stays_proved(record, fact, struck) }
}

// Whether a line is the only unstruck first-hand answer on a fact that an exhibit or a claim needs.
pub spec fn is_irreplaceable(record: [Entry], line: Int) -> Bool {
  answer_at(record, line) is some(answer)
    and (Exhibit.all.any(it => required_facts(it).has(answer.fact))
      or Claim.all.any(it => it.testimony == answer.fact))
    and every other in 0..record.size {
      (any witness: Witness { attests(record, other, witness, answer.fact) }) == (other == line)
    }
}

// Whether `after` has the answers, admissions and concessions of `before`, with just these lines
// struck too.
pub spec fn is_left_by(before: [Entry], after: [Entry], struck: [Int]) -> Bool {
  (every line: Int { answer_at(after, line) == answer_at(before, line) })
    and (every line: Int {
      is_struck(after, line) == (is_struck(before, line) or struck.has(line))
    })
    and (every witness: Witness {
      every fact: Fact {
        was_shaken(after, witness, fact) == was_shaken(before, witness, fact)
      }
    })
    and every exhibit: Exhibit {
      was_admitted(after, exhibit) == was_admitted(before, exhibit)
    }
}

pub proof fn leaves_what_is_independent(before: [Entry], after: [Entry], struck: [Int]) {
  require is_left_by(before, after, struck)
  claim every fact: Fact {
    every line: Int {
      supports(after, line, fact) == is_independent(before, line, fact, struck)
    }
  }

  claim every fact: Fact { is_proved(after, fact) == stays_proved(before, fact, struck) }
  claim every exhibit: Exhibit {
    is_in_evidence(after, exhibit) == stays_in_evidence(before, exhibit, struck)
  }

  claim every pleaded: Claim {
    is_supported(after, pleaded) == stays_supported(before, pleaded, struck)
  }
}

// A real strike has the effect that `fallout_of_striking` and `without_all` foretold.
pub proof fn happens_as_foretold(before: [Entry], after: [Entry], struck: Int) {
  require is_strike_of(before, after, struck)
  claim is_left_by(before, after, [struck])
}

pub proof fn removes_exactly_its_support(before: [Entry], after: [Entry], struck: Int, fact: Fact) {
  require is_strike_of(before, after, struck)
  claim every line: Int {
    supports(after, line, fact) == is_independent(before, line, fact, [struck])
  }

  claim is_proved(after, fact)
    == any line in 0..before.size { is_independent(before, line, fact, [struck]) }
}

// One witness's struck answer never costs another witness's testimony anything.
pub proof fn spares_other_witnesses(
  before: [Entry],
  after: [Entry],
  struck: Int,
  line: Int,
  fact: Fact,
) {
  require is_strike_of(before, after, struck)
  require answer_at(before, line)?.witness != answer_at(before, struck)?.witness
  claim supports(after, line, fact) == supports(before, line, fact)
}

// Nobody can improve a case by striking part of it.
pub proof fn never_helps(before: [Entry], after: [Entry], struck: Int, pleaded: Claim) {
  require is_strike_of(before, after, struck)
  claim if is_supported(after, pleaded) { is_supported(before, pleaded) }

  happens_as_foretold(before, after, struck)
  leaves_what_is_independent(before, after, [struck])
  prove every fact: Fact {
    if is_proved(after, fact) { is_proved(before, fact) }
  }

  prove every exhibit: Exhibit {
    if is_in_evidence(after, exhibit) { is_in_evidence(before, exhibit) }
  }
}

pub proof fn keeps_independent_exhibits(
  before: [Entry],
  after: [Entry],
  struck: Int,
  exhibit: Exhibit,
) {
  require is_strike_of(before, after, struck)
  claim is_in_evidence(after, exhibit)
    == (is_in_evidence(before, exhibit) and every fact in required_facts(exhibit) {
      any line in 0..before.size { is_independent(before, line, fact, [struck]) }
    })

  happens_as_foretold(before, after, struck)
  leaves_what_is_independent(before, after, [struck])
  prove every fact: Fact {
    if stays_proved(before, fact, [struck]) { is_proved(before, fact) }
  }
}

// Hearsay and guesses support nothing, so no exhibit falls with one.
pub proof fn secondhand_costs_nothing(record: [Entry], struck: Int, exhibit: Exhibit) {
  claim if answer_at(record, struck)?.source is some(:hearsay | :guess) {
    stays_in_evidence(record, exhibit, [struck]) == is_in_evidence(record, exhibit)
  }

  if answer_at(record, struck)?.source is not some(:hearsay | :guess) { return }

  prove every fact: Fact {
    every line: Int {
      is_independent(record, line, fact, [struck]) == supports(record, line, fact)
    }
  }
}
