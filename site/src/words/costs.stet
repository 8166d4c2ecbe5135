// What a strike or a concession costs, in the words of the judge and of a strike's warning.
import ../case/facts { Fact, is_required }
import ../case/witnesses { Witness }
import ../court/fallout { Fallout }
import ../court/proofs/strikes { is_irreplaceable }
import ../court/record { Entry, answer_at, marked_exhibits }
import ../court/shaking { fallout_of_shaking }
import ../court/striking { fallout_of_striking, harm_of_striking }
import ../court/support { supports }
import ./phrasing { name_of }
import ./prose { clauses, paragraph }

const harmless = "No required fact depends on it."

// What striking a line costs, and what survives it.
pub fn cost_of_striking(before: [Entry], line: Int) -> Text {
  // The lawyer is never told that they can do without an answer that nothing else replaces.
  claim if is_irreplaceable(before, line) { result != harmless }
  claim if is_irreplaceable(before, line)
      and answer_at(before, line) is some(answer)
      and not supports(before, line, answer.fact) {
    result == "It doesn't count at present, but no other answer says {answer.fact.clause}."
  }

  match harm_of_striking(before, line) {
    :loss(effect) => losses(before, effect, "Without it")
    :last_answer(fact) => "It doesn't count at present, but no other answer says {fact.clause}."
    :nothing => harmless
  }
}

// Before the lawyer moves to strike, they are also told what the judge leaves for the findings.
pub fn strike_warning(before: [Entry], line: Int) -> Text {
  cost = cost_of_striking(before, line)
  lost = fallout_of_striking(before, line).claims.size
  if lost == 0 { return cost }
  "{cost} That would cost you {lost.with_noun("claim", "claims")}."
}

pub fn cost_of_conceding(before: [Entry], witness: Witness, fact: Fact) -> Text {
  effect = fallout_of_shaking(before, witness, fact)
  if effect.is_harmless() { return "Nothing that was shown is lost." }
  losses(before, effect, "As it stands")
}

fn losses(before: [Entry], effect: Fallout, opening: Str) -> Text {
  claim result.is_empty()
    == (effect.exhibits.is_empty()
      and not effect.facts.any(is_required)
      and not effect.kept.any(is_required))

  // How the words begin tells a loss from `harmless`.
  claim if effect.facts.any(is_required) {
    result.starts_with(opening)
  } else if effect.kept.any(is_required) {
    result.starts_with("Other testimony")
  }

  lost = effect.facts.filter(is_required)
  kept = effect.kept.filter(is_required)
  var sentences = List<Text>()
  if not lost.is_empty() {
    sentences.push("{opening}, nothing shows {clauses(lost, "or")}.")
  }

  if not kept.is_empty() {
    sentences.push("Other testimony still shows {clauses(kept, "and")}.")
  }

  set_aside = effect.exhibits.map(it => "{name_of(marked_exhibits(before), it)} is set aside.")
  paragraph(sentences + set_aside)
}
