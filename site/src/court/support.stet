// What the record proves. It is worked out afresh from the entries, so it can't go stale.
import ../case/exhibits { Exhibit, required_facts }
import ../case/facts { Fact, basis_of, explanation_of }
import ../case/witnesses { Witness }
import ./record { Entry, answer_at, is_struck, was_admitted, was_shaken }

// Whether a line has this witness giving this fact at first hand, and isn't struck.
pub fn attests(record: [Entry], line: Int, witness: Witness, fact: Fact) -> Bool {
  answer = answer_at(record, line) else return false
  answer.witness == witness
    and answer.fact == fact
    and answer.source.is_firsthand()
    and not is_struck(record, line)
}

pub fn has_attested(record: [Entry], witness: Witness, fact: Fact) -> Bool {
  claim result == any line in 0..record.size { attests(record, line, witness, fact) }

  for line in 0..record.size {
    if attests(record, line, witness, fact) { return true }
  }

  false
}

// Anyone's unstruck first-hand answers on a fact, whether or not they count.
pub fn attesting_lines(record: [Entry], fact: Fact) -> List<Int> {
  claim every line: Int {
    result.has(line) == any who: Witness { attests(record, line, who, fact) }
  }

  claim every at in 1..result.size { result[at - 1] < result[at] }

  lines_where(
    record,
    line => record[line] is :answered(answer) and attests(record, line, answer.witness, fact),
  )
}

// Whether a witness has made a concession about a fact, and has no explanation of it standing.
pub fn is_shaken(record: [Entry], witness: Witness, fact: Fact) -> Bool {
  explanation = explanation_of(fact) else return false
  was_shaken(record, witness, fact) and not has_attested(record, witness, explanation)
}

// An answer supports a fact if it stands, and so do the same witness's account of how they know and
// their explanation of any concession.
pub fn supports(record: [Entry], line: Int, fact: Fact) -> Bool {
  answer = answer_at(record, line) else return false
  if not attests(record, line, answer.witness, fact) { return false }
  if is_shaken(record, answer.witness, fact) { return false }
  basis = basis_of(fact) else return true
  has_attested(record, answer.witness, basis)
}

pub fn supporting_lines(record: [Entry], fact: Fact) -> List<Int> {
  claim every line: Int { result.has(line) == supports(record, line, fact) }
  claim every at in 1..result.size { result[at - 1] < result[at] }

  lines_where(record, line => supports(record, line, fact))
}

// The answers on a fact that are waiting for an explanation.
pub fn shaken_lines(record: [Entry], fact: Fact) -> List<Int> {
  lines_where(record, line => {
    :answered(answer) = record[line] else return false
    attests(record, line, answer.witness, fact) and is_shaken(record, answer.witness, fact)
  })
}

fn lines_where(record: [Entry], is_wanted: pure fn(Int) -> Bool) -> List<Int> {
  var lines = List<Int>()
  for line in 0..record.size {
    invariant every other: Int { lines.has(other) == (0 <= other < line and is_wanted(other)) }

    if is_wanted(line) { lines.push(line) }
  }

  lines
}

pub fn is_proved(record: [Entry], fact: Fact) -> Bool {
  claim result == any line in 0..record.size { supports(record, line, fact) }

  for line in 0..record.size {
    if supports(record, line, fact) { return true }
  }

  false
}

pub fn missing_facts(record: [Entry], exhibit: Exhibit) -> List<Fact> {
  required_facts(exhibit).filter(fact => not is_proved(record, fact))
}

// An admitted exhibit is set aside for as long as one of its facts is missing (Rule 9).
pub fn is_in_evidence(record: [Entry], exhibit: Exhibit) -> Bool {
  claim result
    == (record.has(:ruled(:admitted(exhibit)))
      and every fact in required_facts(exhibit) { is_proved(record, fact) })

  was_admitted(record, exhibit) and required_facts(exhibit).all(fact => is_proved(record, fact))
}
