// What striking an answer would do (Rule 9).
import ../case/claims { Claim }
import ../case/exhibits { Exhibit, required_facts }
import ../case/facts { Fact, is_required }
import ./fallout { Fallout, compare }
import ./findings { is_supported }
import ./proofs/strikes {
  is_irreplaceable, is_left_by, is_strike_of, leans_on, leaves_what_is_independent,
  stays_in_evidence, stays_proved, stays_supported,
}
import ./record { Entry, answer_at }
import ./support { attesting_lines, is_in_evidence, is_proved, supports }

// The record as it would be with one more answer struck.
fn without(record: [Entry], line: Int) -> List<Entry> {
  claim is_strike_of(record, result, line)

  record + [Entry.requested(:strike(line, :tenant)), Entry.ruled(:struck(line, :striking))]
}

pub fn without_all(record: [Entry], lines: [Int]) -> List<Entry> {
  claim is_left_by(record, result, lines)

  var remaining = record.list()
  for line in lines { remaining = without(remaining, line) }
  remaining
}

// What is lost when the answer at a line is struck.
pub fn fallout_of_striking(before: [Entry], line: Int) -> Fallout {
  claim result.exhibits == Exhibit.all.filter(
    it => is_in_evidence(before, it) and not stays_in_evidence(before, it, [line])
  )
  claim result.claims
    == Claim.all.filter(it => is_supported(before, it) and not stays_supported(before, it, [line]))
  claim every fact: Fact {
    result.facts.has(fact) == (is_proved(before, fact) and not stays_proved(before, fact, [line]))
  }

  claim every fact: Fact {
    result.kept.has(fact) == (stays_proved(before, fact, [line]) and leans_on(before, fact, [line]))
  }

  // An exhibit falls only with one of its facts.
  claim every exhibit in result.exhibits {
    any fact in required_facts(exhibit) { result.facts.has(fact) }
  }

  after = without(before, line)
  proof leaves_what_is_independent(before, after, [line])
  compare(before, after)
}

// What a strike does to the facts that an exhibit or a claim needs.
pub type Harm =
  // The strike takes support from a required fact.
  | loss(Fallout)
  // The answer doesn't count at present, but it's the only one on a required fact.
  | last_answer(Fact)
  | nothing

pub fn harm_of_striking(before: [Entry], line: Int) -> Harm {
  claim if is_irreplaceable(before, line) and answer_at(before, line) is some(answer) {
    if supports(before, line, answer.fact) {
      result is :loss(effect) and effect.facts.has(answer.fact) and is_required(answer.fact)
    } else {
      result == :last_answer(answer.fact)
    }
  }

  fact = answer_at(before, line)?.fact else panic("only an answer can be struck")
  if supports(before, line, fact) or not is_required(fact) {
    effect = fallout_of_striking(before, line)
    if effect.is_harmless() { :nothing } else { :loss(effect) }
  } else {
    // Nothing falls with an answer that neither counts nor has others resting on it.
    if attesting_lines(before, fact) == [line] { :last_answer(fact) } else { :nothing }
  }
}
