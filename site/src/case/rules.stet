// The exercise's printed rules. A ruling can cite nothing else.

pub table Rule | title: Str {
  handling     | "Marking and showing"
  leading      | "Leading questions"
  knowledge    | "Personal knowledge"
  basis        | "How the witness knows"
  letters      | "Letters and notes"
  photographs  | "Photographs"
  receipts     | "Receipts"
  memory       | "Testimony from memory"
  striking     | "Striking an answer"
  findings     | "Findings"
  cross        | "Cross-examination"
}

pub fn Rule.number(self) -> Int { Int(self) + 1 }

pub fn Rule.citation(self) -> Text { "Rule {@number()}" }

pub table wording(rule: Rule) -> Str {
  :handling    => "An exhibit must be marked before it is shown, asked about or offered. A witness must be shown it before being asked about it, and opposing counsel must be shown it before it is offered."
  :leading     => "A question may not supply its own answer, except on cross-examination. It is not leading to ask neutrally, in the words of these rules, whether a requirement is met."
  :knowledge   => "Witnesses establish only what they saw, heard or did themselves. Neither side may ask for a guess or for what someone else has said. An answer of either kind establishes nothing, and is struck."
  :basis       => "Before giving a fact, a witness must say how they are in a position to know it, and so too before explaining a concession about it. Their answer counts only while such an account of their own stands on the record. A reply on cross-examination needs no such account."
  :letters     => "A letter or note is admitted once testimony establishes what it is, who wrote it, how it was delivered, and when. Someone who saw it written, or who knows the handwriting, may say who wrote it."
  :photographs => "A photograph is admitted once testimony establishes what it shows, who took it, when it was taken, and that it fairly and accurately shows what the witness saw."
  :receipts    => "A receipt is admitted once testimony establishes what it is, who made it, that it was made at the time of the sale, and that the business makes such receipts as a regular practice."
  :memory      => "Witnesses testify from memory. An answer read from notes stands until either side moves to strike it, and is then struck. If you strike one and have it reinstated, either side may move again. The question may be asked again."
  :striking    => "You may have any answer of your own witnesses struck, including an explanation, but not a reply on cross-examination. A struck answer supports nothing, but whatever is proved without it stays proved. You may have an answer reinstated if it stands struck on your own motion, whoever is on the stand. It keeps its line, and is then treated like any unstruck answer. An admitted exhibit that loses a required fact, by a strike or a concession, is set aside until that fact is proved again, by a new answer or a reinstated one. The judge then restores it at once, with no second offer."
  :findings    => "A claim is supported only by an exhibit that is in evidence, together with any testimony that the case file lists for it. Every ruling rests on the record as it then stands, and on nothing else."
  :cross       => "If the judge announces cross-examination, a question of opposing counsel’s is due once its witness has answered anything, and has been shown any exhibit that it concerns. You must then pass the witness before you call another or rest. He may lead. You may let each question go, or make one objection. A question is beyond the direct if the witness has no unstruck answer giving the fact that it concerns. He asks each question once, but may return to one stopped on that ground when there is such an answer, new or reinstated. If its witness has left the stand, you must then recall and pass them. Replies prove nothing, and can’t be struck. A concession shakes that witness’s answers on that fact, earlier or later. They then count only while the witness’s own explanation, given on redirect, stands on the record. Rules 2 and 4 apply on redirect, and an explanation proves nothing alone."
}

// This goes wherever the rules are printed.
pub const caveat =
  "The people and the rules are made up for practice, and no lawyer has reviewed them."

// A remark that's printed under a rule, and is no part of it.
pub table footnote(rule: Rule) -> Str? {
  :photographs => "Many real tribunals don't require testimony about who took a photograph."
  :cross       => "In a real hearing, a concession usually weakens evidence without excluding it."
  else         => none
}

expect Rule.handling.citation() == "Rule 1"
expect Rule.findings.citation() == "Rule 10"
