// What striking an answer does (Rule 9), with the proof that it does no more and no less.
import ../case/claims { Claim }
import ../case/exhibits { Exhibit, required_facts }
import ../case/facts { Fact, basis_of }
import ./findings { is_supported }
import ./record { Entry, answer_at }
import ./support { attests, is_in_evidence, is_proved, supports, supporting_lines }

// The record as it would be with one more answer struck.
fn without(record: [Entry], line: Int) -> List<Entry> {
  claim is_strike_of(record, result, line)

  record + [Entry.requested(:strike(line, :tenant)), Entry.ruled(:struck(line, :striking))]
}

pub fn without_all(record: [Entry], lines: [Int]) -> List<Entry> {
  var remaining = record.list()
  for line in lines { remaining = without(remaining, line) }
  remaining
}

// `kept` has the facts that lose some of their support, and are proved all the same.
pub data Fallout {
  facts: List<Fact>,
  exhibits: List<Exhibit>,
  claims: List<Claim>,
  kept: List<Fact>,
}

pub fn fallout(before: [Entry], line: Int) -> Fallout {
  after = without(before, line)
  weakened = Fact.all.filter(it => supporting_lines(before, it) != supporting_lines(after, it))
  Fallout {
    facts: weakened.filter(it => not is_proved(after, it)),
    exhibits: Exhibit.all.filter(
      it => is_in_evidence(before, it) and not is_in_evidence(after, it)
    ),
    claims: Claim.all.filter(it => is_supported(before, it) and not is_supported(after, it)),
    kept: weakened.filter(it => is_proved(after, it)),
  }
}

// Whether `after` is `before` with a motion to strike `line`, by either side, and its ruling.
pub spec fn is_strike_of(before: [Entry], after: [Entry], line: Int) -> Bool {
  after.size == before.size + 2
    and after[..before.size] == before
    and after[before.size] is :requested(_)
    and after[before.size + 1] is :ruled(:struck(struck, _))
    and struck == line
}

// Whether a line supports a fact with no help from the line `struck`: it is another answer, and its
// witness has said how they know in another answer too.
spec fn is_independent(record: [Entry], line: Int, fact: Fact, struck: Int) -> Bool {
  answer = answer_at(record, line) else return false
  line != struck
    and attests(record, line, answer.witness, fact)
    and if basis_of(fact) is some(basis) {
      any other in 0..record.size {
        other != struck and attests(record, other, answer.witness, basis)
      }
    }
}

pub proof fn removes_exactly_its_support(before: [Entry], after: [Entry], struck: Int, fact: Fact) {
  require is_strike_of(before, after, struck)
  claim every line: Int {
    supports(after, line, fact) == is_independent(before, line, fact, struck)
  }

  claim is_proved(after, fact)
    == any line in 0..before.size { is_independent(before, line, fact, struck) }
}

// One witness's struck answer never costs another witness's testimony anything.
pub proof fn spares_other_witnesses(
  before: [Entry],
  after: [Entry],
  struck: Int,
  line: Int,
  fact: Fact,
) {
  require is_strike_of(before, after, struck)
  require answer_at(before, line)?.witness != answer_at(before, struck)?.witness
  claim supports(after, line, fact) == supports(before, line, fact)
}

// Nobody can improve a case by striking part of it.
pub proof fn never_helps(before: [Entry], after: [Entry], struck: Int, pleaded: Claim) {
  require is_strike_of(before, after, struck)
  claim if is_supported(after, pleaded) { is_supported(before, pleaded) }
}

pub proof fn keeps_independent_exhibits(
  before: [Entry],
  after: [Entry],
  struck: Int,
  exhibit: Exhibit,
) {
  require is_strike_of(before, after, struck)
  claim is_in_evidence(after, exhibit)
    == (is_in_evidence(before, exhibit) and every fact in required_facts(exhibit) {
      any line in 0..before.size { is_independent(before, line, fact, struck) }
    })
}
