// Mr. Pruitt's questions on cross-examination, and the objections that can be made to them.
import json { Json }
import ./facts { Fact, explanation_of }
import ./rules { Rule }
import ./witnesses { Witness }

pub type Response = concedes | denies | doesnt_know

// He asks them in this order. A secondhand one asks for a guess or for hearsay.
pub table Challenge | witness: Witness | fact: Fact | is_secondhand: Bool | response: Response
    | words: Str {
  never_handed    | :tavares  | :letter_delivery | false | :concedes    | "You never handed the letter to Mr. Crane, did you?"
  receptionist    | :tavares  | :letter_delivery | true  | :doesnt_know | "The receptionist probably lost it, didn’t she?"
  at_work         | :tavares  | :unrepaired      | false | :concedes    | "You’re at work all day, aren’t you?"
  flash           | :osei     | :photo_accuracy  | false | :concedes    | "You used a flash, didn’t you?"
  neighbors       | :osei     | :ruined_bed      | true  | :doesnt_know | "The neighbors say that bed was already worn out, don’t they?"
  skipped_receipt | :halloran | :receipt_routine | false | :denies      | "You sometimes skip the receipt, don’t you?"
  unseen_writing  | :dudek    | :note_author     | false | :concedes    | "You didn’t see the note written, did you?"
}

// Every concession can be explained, and nothing else needs to be.
claim every fact: Fact {
  (explanation_of(fact) is not none)
    == Challenge.all.any(it => it.fact == fact and it.response == :concedes)
}

pub table reply_to(challenge: Challenge) -> Str {
  :never_handed    => "No, I didn’t. I only got as far as the front desk."
  :receptionist    => "I don’t know. I couldn’t tell you what goes on in that office."
  :at_work         => "Yes. Eight to six, five days a week."
  :flash           => "Yes, I did. It’s a dark room."
  :neighbors       => "I don’t know what the neighbors say. I try not to."
  :skipped_receipt => "Never. The drawer won’t open until one has printed."
  :unseen_writing  => "No, I didn’t. He’d fired me by then."
}

pub table Ground | label: Str          | rule: Rule {
  leading        | "Leading"           | :cross
  secondhand     | "Guess or hearsay"  | :knowledge
  beyond_direct  | "Beyond the direct" | :cross
}

pub Ground is Json
