// What the lawyer should have done differently on cross-examination and redirect.
import ../case/challenges { Challenge, Ground, reply_to }
import ../case/facts { basis_of, explanation_of }
import ../case/questions { open_question }
import ../case/rules { Rule }
import ../court/cross { best_objection, is_sound }
import ../court/record { Entry, answer_at, marked_exhibits, was_shaken }
import ../court/support { has_attested, is_shaken, supports }
import ./mistake { Mistake }
import ./phrasing { Setting }
import ./prose { line_number, listed }

pub fn lapses(record: [Entry]) -> List<Mistake> {
  // A concession is listed just when it has no explanation that counts. So an empty list, which is
  // the debrief's all-clear, means that each of them has one.
  claim every line in 0..record.size {
    if record[line] is :replied(challenge) and is_conceded(record, challenge) {
      result.any(it => it.line_number == line + 1) == not is_explained(record, challenge)
    }
  }

  var found = List<Mistake>()
  for line in 0..record.size {
    if lapse_at(record, line) is some(lapse) { found.push(lapse) }
  }

  found
}

spec fn is_conceded(record: [Entry], challenge: Challenge) -> Bool {
  challenge.response == :concedes and was_shaken(record, challenge.witness, challenge.fact)
}

spec fn is_explained(record: [Entry], challenge: Challenge) -> Bool {
  explanation_of(challenge.fact) is some(explanation) and any line in 0..record.size {
    answer_at(record, line)?.witness == challenge.witness and supports(record, line, explanation)
  }
}

// An objection is judged by the record as it stood then, and a concession as it stands now.
fn lapse_at(record: [Entry], line: Int) -> Mistake? {
  before = record[..line]
  (kind, said, remedy, rule): (Text, Text, Text, Rule) = match record[line] {
    :challenged(challenge) if record.get(line + 1) is some(:replied(_)) => {
      ground = try best_objection(before, challenge)
      ("Missed objection", challenge.words, better_course(before, challenge), ground.rule)
    }
    :objected(challenge, ground, false) => (
      "Lost objection: {ground.label}",
      challenge.words,
      better_course(before, challenge),
      ground.rule,
    )
    :replied(challenge) if challenge.response == :concedes => {
      mending = try how_to_mend(record, challenge)
      if is_shaken(record, challenge.witness, challenge.fact) {
        ("Unexplained concession", reply_to(challenge), mending, :cross)
      } else {
        ("Explanation doesn't count", reply_to(challenge), mending, :basis)
      }
    }
    else => return none
  }

  Mistake { line_number: line_number(line), kind, said, lesson: remedy, rule }
}

fn better_course(before: [Entry], challenge: Challenge) -> Text {
  sound = Ground.all.filter(it => is_sound(before, challenge, it))
  if sound.is_empty() { return "Let it go. No objection would have been sustained." }
  "Object: {listed(sound.map(it => "“{it.label}” under {it.rule.citation()}"), "or")}."
}

// The questions that would give a concession an explanation that counts, or none if it has one.
fn how_to_mend(record: [Entry], challenge: Challenge) -> Text? {
  witness = challenge.witness
  explanation = explanation_of(challenge.fact) else panic("every concession can be explained")
  basis = basis_of(explanation) else panic("every explanation needs a basis")
  missing = [basis, explanation].filter(it => not has_attested(record, witness, it))
  if missing.is_empty() { return none }
  setting = Setting { witness, marked: marked_exhibits(record) }
  questions = missing.map(it => "“{setting.sentence(open_question(it))}”")
  "Ask {witness.title} {questions.join(" and then ")}"
}
