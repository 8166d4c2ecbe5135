// How far an exhibit has got.
import ../case/exhibits { Exhibit }
import ./record { Entry, is_marked, was_admitted }
import ./support { is_in_evidence }

pub table Standing | label: Str {
  unmarked         | "Not marked"
  marked           | "Not yet offered"
  refused          | "Offer refused"
  admitted         | "Admitted"
  set_aside        | "Set aside"
}

pub fn standing_of(record: [Entry], exhibit: Exhibit) -> Standing {
  claim (result == :admitted) == is_in_evidence(record, exhibit)
  claim (result is :admitted | :set_aside) == record.has(:ruled(:admitted(exhibit)))
  claim if result is :unmarked | :marked | :refused {
    (result == :unmarked) == not record.has(:marked(exhibit))
  }

  claim if result is :marked | :refused {
    (result == :refused) == record.has(:requested(:offer(exhibit)))
  }

  if is_in_evidence(record, exhibit) { return :admitted }
  if was_admitted(record, exhibit) { return :set_aside }
  if not is_marked(record, exhibit) { return :unmarked }
  if record.has(:requested(:offer(exhibit))) { :refused } else { :marked }
}
