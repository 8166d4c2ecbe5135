// What striking an answer would do (Rule 9).
import ../case/claims { Claim }
import ../case/exhibits { Exhibit, required_facts }
import ../case/facts { Fact }
import ./fallout { Fallout, compare }
import ./findings { is_supported }
import ./proofs/strikes {
  is_left_by, is_strike_of, leans_on, leaves_what_is_independent, stays_in_evidence, stays_proved,
  stays_supported,
}
import ./record { Entry }
import ./support { is_in_evidence, is_proved }

// The record as it would be with one more answer struck.
fn without(record: [Entry], line: Int) -> List<Entry> {
  claim is_strike_of(record, result, line)

  record + [Entry.requested(:strike(line, :tenant)), Entry.ruled(:struck(line, :striking))]
}

pub fn without_all(record: [Entry], lines: [Int]) -> List<Entry> {
  claim is_left_by(record, result, lines)

  var remaining = record.list()
  for line in lines { remaining = without(remaining, line) }
  remaining
}

// What is lost when the answer at a line is struck.
pub fn fallout_of_striking(before: [Entry], line: Int) -> Fallout {
  claim result.exhibits == Exhibit.all.filter(
    it => is_in_evidence(before, it) and not stays_in_evidence(before, it, [line])
  )
  claim result.claims
    == Claim.all.filter(it => is_supported(before, it) and not stays_supported(before, it, [line]))
  claim every fact: Fact {
    result.facts.has(fact) == (is_proved(before, fact) and not stays_proved(before, fact, [line]))
  }

  claim every fact: Fact {
    result.kept.has(fact) == (stays_proved(before, fact, [line]) and leans_on(before, fact, [line]))
  }

  // An exhibit falls only with one of its facts.
  claim every exhibit in result.exhibits {
    any fact in required_facts(exhibit) { result.facts.has(fact) }
  }

  after = without(before, line)
  proof leaves_what_is_independent(before, after, [line])
  compare(before, after)
}
