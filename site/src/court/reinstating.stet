// What reinstating an answer does (Rule 9). None of this runs.
import ./record { Entry }

// Whether `after` is `before` with a request to reinstate `line`, its ruling, and at most a ruling
// that restores an exhibit with that line.
pub spec fn is_reinstatement_of(before: [Entry], after: [Entry], line: Int) -> Bool {
  before.size + 2 <= after.size <= before.size + 3
    and after[..before.size] == before
    and after[before.size] == :requested(:reinstate(line))
    and after[before.size + 1] == :ruled(:reinstated(line))
    and if after.size == before.size + 3 {
      after[before.size + 2] is :ruled(:restored(_, named)) and named == line
    }
}
