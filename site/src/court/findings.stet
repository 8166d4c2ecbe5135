// Which claims the admitted evidence supports (Rule 10).
import ../case/claims { Claim }
import ./record { Entry, was_admitted }
import ./support { is_in_evidence, is_proved }

pub fn is_supported(record: [Entry], pleaded: Claim) -> Bool {
  // Talk alone never carries a claim, however complete the foundation is.
  claim if result { pleaded.exhibits.any(it => was_admitted(record, it)) }
  claim result
    == (pleaded.exhibits.any(it => is_in_evidence(record, it))
      and if pleaded.testimony is some(fact) { is_proved(record, fact) })

  if pleaded.testimony is some(fact) and not is_proved(record, fact) { return false }
  pleaded.exhibits.any(it => is_in_evidence(record, it))
}

pub fn supported_claims(record: [Entry]) -> List<Claim> {
  claim every pleaded: Claim { result.has(pleaded) == is_supported(record, pleaded) }

  // The score is this list's size.
  claim result.size == Claim.all.count(it => is_supported(record, it))

  Claim.all.filter(it => is_supported(record, it))
}
