// What is lost when a strike or a concession takes support away.
import ../case/claims { Claim }
import ../case/exhibits { Exhibit }
import ../case/facts { Fact, is_required }
import ./findings { is_supported }
import ./record { Entry }
import ./support { is_in_evidence, is_proved, supports }

// `kept` has the facts that lose some of their support, and are proved all the same.
pub data Fallout {
  facts: List<Fact>,
  exhibits: List<Exhibit>,
  claims: List<Claim>,
  kept: List<Fact>,
}

// Whether every exhibit stays in evidence, and every required fact keeps all of its support.
pub fn Fallout.is_harmless(self) -> Bool {
  @exhibits.is_empty() and not @facts.any(is_required) and not @kept.any(is_required)
}

// What was lost between two states of a record.
pub fn compare(before: [Entry], after: [Entry]) -> Fallout {
  claim result.exhibits
    == Exhibit.all.filter(it => is_in_evidence(before, it) and not is_in_evidence(after, it))
  claim result.claims
    == Claim.all.filter(it => is_supported(before, it) and not is_supported(after, it))
  claim every fact: Fact {
    result.facts.has(fact) == (is_proved(before, fact) and not is_proved(after, fact))
  }

  claim every fact: Fact {
    result.kept.has(fact) == (is_proved(after, fact) and loses_support(before, after, fact))
  }

  prove every fact: Fact {
    if is_proved(before, fact) and not is_proved(after, fact) { loses_support(before, after, fact) }
  }

  prove every fact: Fact {
    if loses_support(before, after, fact) { is_proved(before, fact) }
  }

  weakened = Fact.all.filter(it => loses_support(before, after, it))
  Fallout {
    facts: weakened.filter(it => not is_proved(after, it)),
    exhibits: Exhibit.all.filter(
      it => is_in_evidence(before, it) and not is_in_evidence(after, it)
    ),
    claims: Claim.all.filter(it => is_supported(before, it) and not is_supported(after, it)),
    kept: weakened.filter(it => is_proved(after, it)),
  }
}

fn loses_support(before: [Entry], after: [Entry], fact: Fact) -> Bool {
  claim result == any line in 0..before.size {
    supports(before, line, fact) and not supports(after, line, fact)
  }

  for line in 0..before.size {
    if supports(before, line, fact) and not supports(after, line, fact) { return true }
  }

  false
}
