// Puts each line of the record into words. A line is worded from the lines before it alone, so it
// reads the same for the rest of the hearing.
import ../case/challenges { Challenge, Ground, reply_to }
import ../case/exhibits { Exhibit }
import ../case/rules { Rule }
import ../case/sources { Source }
import ../case/witnesses { Witness }
import ../court/record { Entry, Request, Ruling, answer_at, marked_exhibits }
import ./bench { audience_name, reasons, reasons_on_cross }
import ./phrasing { Setting, name_of }
import ./prose { line_number }

pub type Speaker = counsel | opponent | judge | witness(Witness) | reporter

pub fn Speaker.title(self) -> Text {
  match self {
    :counsel => "You"
    :opponent => "Mr. Pruitt"
    :judge => "Judge Amari"
    :witness(witness) => witness.title
    :reporter => "Reporter"
  }
}

pub data Speech { speaker: Speaker, words: Text, rule: Rule? = none }

pub fn speeches(record: [Entry], line: Int) -> List<Speech> {
  // The full stop keeps "Rule 10" from passing for "Rule 1".
  claim if record[line] is :ruled(ruling) {
    result.last() is some(last)
      and last.speaker == :judge
      and last.rule == ruling.rule()
      and last.words.starts_with("{verdict(ruling)} under {ruling.rule().citation()}.")
  }

  claim if record[line] is :objected(_, ground, is_sustained) {
    result.last() is some(last)
      and last.speaker == :judge
      and last.rule == ground.rule
      and last.words.starts_with("{outcome(is_sustained)} under {ground.rule.citation()}.")
  }

  before = record[..line]
  marked = marked_exhibits(before)
  (speaker, words): (Speaker, Text) = match record[line] {
    :ruled(ruling) => return ruling_speeches(before, ruling)
    :requested(request) => return [request_speech(before, request)]
    :announced => return [announcement()]
    :objected(challenge, ground, is_sustained) =>
      return objection_speeches(challenge, ground, is_sustained)
    :called(witness) => (:counsel, "The tenant calls {witness.full_name}.")
    :marked(exhibit) => (:reporter, "The {exhibit.name} is marked as Exhibit {marked.size + 1}.")
    :shown(exhibit, to) => (:reporter, "{audience_name(to)} examines {name_of(marked, exhibit)}.")
    :answered(answer) => (:witness(answer.witness), answer.words)
    :rested => (:counsel, "The tenant rests, Your Honor.")
    :reopened => (:reporter, "The hearing is reopened.")
    :passed => (:counsel, "I pass the witness.")
    :challenged(challenge) => (:opponent, challenge.words)
    :replied(challenge) => (:witness(challenge.witness), reply_to(challenge))
    :nothing_further => (:opponent, "Nothing further.")
  }

  [Speech { speaker, words }]
}

fn announcement() -> Speech {
  words =
    "Cross-examination is allowed under {Rule.cross.citation()}. Counsel, call your first witness."
  Speech { speaker: :judge, words, rule: :cross }
}

fn objection_speeches(challenge: Challenge, ground: Ground, is_sustained: Bool) -> List<Speech> {
  why = reasons_on_cross(challenge, ground, is_sustained)
  words = "{outcome(is_sustained)} under {ground.rule.citation()}. {why}"
  [
    Speech { speaker: :counsel, words: "Objection. {ground.label}." },
    Speech { speaker: :judge, words, rule: ground.rule },
  ]
}

pub fn outcome(is_sustained: Bool) -> Str {
  if is_sustained { "Sustained" } else { "Overruled" }
}

fn request_speech(before: [Entry], request: Request) -> Speech {
  marked = marked_exhibits(before)
  words = match request {
    :show(exhibit, to) => "I am showing {name_of(marked, exhibit)} to {audience_name(to)}."
    :ask(witness, question) => Setting { witness, marked }.sentence(question)
    :offer(exhibit) => "Your Honor, I offer {name_of(marked, exhibit)} into evidence."
    :strike(line, :tenant) => "Your Honor, I move to strike the answer at line {line_number(line)}."
    :reinstate(line) => "Your Honor, I ask that line {line_number(line)} be reinstated."
    :strike(line, :landlord) => {
      answer = answer_at(before, line) else panic("only an answer can be struck")
      "Move to strike line {line_number(line)}. {complaint(answer.source)}"
    }
  }

  Speech { speaker: if request is :strike(_, :landlord) { :opponent } else { :counsel }, words }
}

fn ruling_speeches(before: [Entry], ruling: Ruling) -> List<Speech> {
  // Every ruling ends with the judge, who cites its rule.
  claim result.last() is some(last) and last.speaker == :judge and last.rule == ruling.rule()
  claim result.last() is some(last) and last.words.contains(ruling.rule().citation())

  words = "{verdict(ruling)} under {ruling.rule().citation()}. {reasons(before, ruling)}"
  judge = Speech { speaker: :judge, words, rule: ruling.rule() }
  remark = opponents_remark(ruling) else return [judge]
  [Speech { speaker: :opponent, words: remark }, judge]
}

pub table verdict(ruling: Ruling) -> Str {
  :sustained(_)   => "Sustained"
  :overruled      => "Overruled"
  :admitted(_)    => "Admitted"
  :struck(_, _)   => "Struck"
  :reinstated(_)  => "Reinstated"
  :restored(_, _) => "Restored"
  :shaken(_, _)   => "Shaken"
}

fn opponents_remark(ruling: Ruling) -> Text? {
  match ruling {
    :sustained(:unmarked(_)) => "Objection. That hasn’t been marked."
    :sustained(:not_shown(_, :opponent)) => "Objection. I haven’t seen it."
    :sustained(:not_shown(_, :witness(_))) => "Objection. The witness hasn’t been shown it."
    :sustained(:leading(_)) | :overruled => "Objection. Leading."
    :sustained(:secondhand(_)) => "Objection. That isn’t asking what the witness knows."
    :sustained(:no_basis(_, _)) => "Objection. How would this witness know?"
    :sustained(:no_foundation(_, _)) => "Objection. Lack of foundation."
    :admitted(exhibit) => remark_on_admission(exhibit)
    :struck(_, _) | :reinstated(_) | :restored(_, _) | :shaken(_, _) => none
  }
}

table remark_on_admission(exhibit: Exhibit) -> Str {
  :letter     => "No objection to the letter, Your Honor. Only to its tone."
  :photograph => "It’s an unflattering angle, but I have no objection."
  :receipt    => "It seems a lot for a mattress. No objection."
  :note       => "I have looked for an objection, Your Honor. I have looked very hard."
}

table complaint(source: Source) -> Str {
  :hearsay            => "That is somebody else’s word."
  :guess              => "The witness is guessing."
  :notes              => "The witness read that answer from notes."
  :memory or :nothing => ""
}
