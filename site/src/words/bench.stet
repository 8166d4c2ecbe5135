// The reasons that the judge gives for a ruling.
import ../case/challenges { Challenge, Ground }
import ../case/exhibits { Exhibit, required_facts }
import ../case/facts { Fact }
import ../case/questions { Question }
import ../case/rules { Rule }
import ../case/witnesses { Witness }
import ../court/record { Audience, Entry, Objection, Ruling, answer_at, marked_exhibits, on_stand }
import ../court/support { supporting_lines }
import ./costs { cost_of_conceding, cost_of_striking }
import ./phrasing { Setting, name_of }
import ./prose { clauses, line_number, line_numbers }

pub fn reasons(before: [Entry], ruling: Ruling) -> Text {
  match ruling {
    :sustained(objection) => why_sustained(before, objection)
    :overruled => "The question follows the words of the rules, and the witness is free to say no."
    :admitted(exhibit) => why_admitted(before, exhibit)
    :struck(line, rule) => "Line {line_number(line)} {why_struck(before, line, rule)}"
    :reinstated(line) => "Line {line_number(line)} stands."
    :restored(exhibit, line) => "With line {line_number(line)}, {name_of(marked_exhibits(before), exhibit)} is back in evidence."
    :shaken(witness, fact) => why_shaken(before, witness, fact)
  }
}

// Why the lawyer's objection to a question of Mr. Pruitt's is sustained or overruled.
pub fn reasons_on_cross(challenge: Challenge, ground: Ground, is_sustained: Bool) -> Text {
  (witness, clause) = (challenge.witness.title, challenge.fact.clause)
  match (ground, is_sustained) {
    (:leading, _) => "Counsel may lead on cross-examination."
    (:secondhand, true) => "The question invites a guess or hearsay."
    (:secondhand, false) => "The question asks only what {witness} saw or did."
    (:beyond_direct, true) => "No answer stands in which {witness} says {clause}."
    (:beyond_direct, false) => "{witness} has said {clause}, and may be asked about it."
  }
}

pub fn audience_name(audience: Audience) -> Text {
  if audience is :witness(witness) { witness.title } else { "Mr. Pruitt" }
}

fn why_sustained(before: [Entry], objection: Objection) -> Text {
  marked = marked_exhibits(before)
  match objection {
    :unmarked(exhibit) => "The {exhibit.name} has to be marked first."
    :not_shown(exhibit, to) =>
      "{name_of(marked, exhibit)} has not been shown to {audience_name(to)}."
    :leading(question) => "The words “{quoted(before, question)}” supply the answer. Rephrase."
    :secondhand(question) => "The words “{quoted(before, question)}” invite a guess or hearsay."
    :no_basis(witness, basis) =>
      "Nothing on the record shows {basis.clause.replace("the witness", witness.title)}."
    :no_foundation(_, missing) => "Nothing on the record shows {clauses(missing, "or")}."
  }
}

fn quoted(before: [Entry], question: Question) -> Text {
  witness = on_stand(before) else panic("a question needs a witness")
  Setting { witness, marked: marked_exhibits(before) }.offending_words(question)
}

fn why_admitted(before: [Entry], exhibit: Exhibit) -> Text {
  lines = required_facts(exhibit).flat_map(fact => supporting_lines(before, fact))
  "The foundation for {name_of(marked_exhibits(before), exhibit)} is at {line_numbers(lines)}."
}

fn why_struck(before: [Entry], line: Int, rule: Rule) -> Text {
  answer = answer_at(before, line) else panic("only an answer can be struck")
  match rule {
    :knowledge => "is not first-hand, so it can’t show {answer.fact.clause}."
    :memory => "was read from notes. {cost_of_striking(before, line)}"
    else => "is withdrawn. {cost_of_striking(before, line)}"
  }
}

// The concession is the line before the ruling.
fn why_shaken(before: [Entry], witness: Witness, fact: Fact) -> Text {
  concession = line_number(before.size - 1)
  ruling = "What {witness.title} says to show {fact.clause} counts only once line {concession} is explained."
  "{ruling} {cost_of_conceding(before, witness, fact)}"
}
