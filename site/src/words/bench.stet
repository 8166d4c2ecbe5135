// The reasons that the judge gives for a ruling.
import ../case/challenges { Challenge, Ground }
import ../case/claims { Claim }
import ../case/exhibits { Exhibit, required_facts }
import ../case/facts { Fact, is_required }
import ../case/questions { Question }
import ../case/rules { Rule }
import ../case/witnesses { Witness }
import ../court/fallout { Fallout }
import ../court/record { Audience, Entry, Objection, Ruling, answer_at, marked_exhibits, on_stand }
import ../court/shaking { fallout_of_shaking }
import ../court/striking { fallout_of_striking }
import ../court/support { attesting_lines, attests, supporting_lines, supports }
import ./phrasing { Setting, name_of }
import ./prose { line_number, line_numbers, listed }

pub fn reasons(before: [Entry], ruling: Ruling) -> Text {
  match ruling {
    :sustained(objection) => why_sustained(before, objection)
    :overruled => "The question follows the words of the rules, and the witness is free to say no."
    :admitted(exhibit) => why_admitted(before, exhibit)
    :struck(line, rule) => "Line {line_number(line)} {why_struck(before, line, rule)}"
    :reinstated(line) => "Line {line_number(line)} stands."
    :restored(exhibit, line) => "With line {line_number(line)}, {name_of(marked_exhibits(before), exhibit)} is back in evidence."
    :shaken(witness, fact) => why_shaken(before, witness, fact)
  }
}

// Why the lawyer's objection to a question of Mr. Pruitt's is sustained or overruled.
pub fn reasons_on_cross(challenge: Challenge, ground: Ground, is_sustained: Bool) -> Text {
  (witness, clause) = (challenge.witness.title, challenge.fact.clause)
  match (ground, is_sustained) {
    (:leading, _) => "Counsel may lead on cross-examination."
    (:secondhand, true) => "The question invites a guess or hearsay."
    (:secondhand, false) => "The question asks only what {witness} saw or did."
    (:beyond_direct, true) => "No answer stands in which {witness} says {clause}."
    (:beyond_direct, false) => "{witness} has said {clause}, and may be asked about it."
  }
}

pub fn audience_name(audience: Audience) -> Text {
  if audience is :witness(witness) { witness.title } else { "Mr. Pruitt" }
}

fn why_sustained(before: [Entry], objection: Objection) -> Text {
  marked = marked_exhibits(before)
  match objection {
    :unmarked(exhibit) => "The {exhibit.name} has to be marked first."
    :not_shown(exhibit, to) =>
      "{name_of(marked, exhibit)} has not been shown to {audience_name(to)}."
    :leading(question) => "The words “{quoted(before, question)}” supply the answer. Rephrase."
    :secondhand(question) => "The words “{quoted(before, question)}” invite a guess or hearsay."
    :no_basis(witness, basis) =>
      "Nothing on the record shows {basis.clause.replace("the witness", witness.title)}."
    :no_foundation(_, missing) => "Nothing on the record shows {clauses(missing, "or")}."
  }
}

fn quoted(before: [Entry], question: Question) -> Text {
  witness = on_stand(before) else panic("a question needs a witness")
  Setting { witness, marked: marked_exhibits(before) }.offending_words(question)
}

fn why_admitted(before: [Entry], exhibit: Exhibit) -> Text {
  lines = required_facts(exhibit).flat_map(fact => supporting_lines(before, fact))
  "The foundation for {name_of(marked_exhibits(before), exhibit)} is at {line_numbers(lines)}."
}

fn why_struck(before: [Entry], line: Int, rule: Rule) -> Text {
  answer = answer_at(before, line) else panic("only an answer can be struck")
  match rule {
    :knowledge => "is not first-hand, so it can’t show {answer.fact.clause}."
    :memory => "was read from notes. {consequences(before, line)}"
    else => "is withdrawn. {consequences(before, line)}"
  }
}

// The concession is the line before the ruling.
fn why_shaken(before: [Entry], witness: Witness, fact: Fact) -> Text {
  concession = line_number(before.size - 1)
  ruling = "What {witness.title} says to show {fact.clause} counts only once line {concession} is explained."
  cost = losses(before, fallout_of_shaking(before, witness, fact), "As it stands")
  "{ruling} {cost else "Nothing that was shown is lost."}"
}

const harmless = "No required fact depends on it."

// What striking a line costs, and what survives it.
pub fn consequences(before: [Entry], line: Int) -> Text {
  // The lawyer is never told that they can do without an answer that nothing else replaces.
  claim if is_irreplaceable(before, line) { result != harmless }
  claim if is_irreplaceable(before, line)
      and answer_at(before, line) is some(answer)
      and not supports(before, line, answer.fact) {
    result == "It doesn't count at present, but no other answer says {answer.fact.clause}."
  }

  fact = answer_at(before, line)?.fact else panic("only an answer can be struck")
  lines = attesting_lines(before, fact)
  prove if is_irreplaceable(before, line) {
    lines.has(line) and lines[0] == line and lines[lines.size - 1] == line
  }

  if is_required(fact) and lines == [line] and not supports(before, line, fact) {
    return "It doesn't count at present, but no other answer says {fact.clause}."
  }

  effect = fallout_of_striking(before, line)
  prove if effect.exhibits is [exhibit, ..] {
    any lost in required_facts(exhibit) { effect.facts.has(lost) and is_required(lost) }
  }

  losses(before, effect, "Without it") else harmless
}

// Whether a line is the only unstruck first-hand answer on a fact that an exhibit or a claim needs.
spec fn is_irreplaceable(record: [Entry], line: Int) -> Bool {
  answer_at(record, line) is some(answer)
    and (Exhibit.all.any(it => required_facts(it).has(answer.fact))
      or Claim.all.any(it => it.testimony == answer.fact))
    and every other in 0..record.size {
      (any witness: Witness { attests(record, other, witness, answer.fact) }) == (other == line)
    }
}

fn losses(before: [Entry], effect: Fallout, opening: Str) -> Text? {
  claim (result is none)
    == (effect.exhibits.is_empty()
      and not effect.facts.any(is_required)
      and not effect.kept.any(is_required))

  // How the words begin tells a loss from `harmless`.
  claim if result is some(words) {
    if effect.facts.any(is_required) {
      words.starts_with(opening)
    } else if effect.kept.any(is_required) {
      words.starts_with("Other testimony")
    }
  }

  lost = effect.facts.filter(is_required)
  kept = effect.kept.filter(is_required)
  var sentences = List<Text>()
  if not lost.is_empty() {
    sentences.push("{opening}, nothing shows {clauses(lost, "or")}.")
  }

  if not kept.is_empty() {
    sentences.push("Other testimony still shows {clauses(kept, "and")}.")
  }

  spec so_far = sentences
  for exhibit in effect.exhibits {
    invariant if not so_far.is_empty() { sentences.size > 0 and sentences[0] == so_far[0] }

    sentences.push("{name_of(marked_exhibits(before), exhibit)} is set aside.")
  }

  prove if not so_far.is_empty() { sentences[0] == so_far[0] }
  prove if not sentences.is_empty() { sentences.join(" ").starts_with(sentences[0]) }
  if sentences.is_empty() { none } else { sentences.join(" ") }
}

pub fn clauses(facts: [Fact], conjunction: Str) -> Text {
  listed(facts.map(fact => "{fact.clause}"), conjunction)
}
