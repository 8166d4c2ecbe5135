// Everything that testimony can establish in Tavares v. Crane.

// `label` heads a row of a checklist, and `clause` fits in a sentence such as "Nothing shows …".
pub table Fact     | label: Str                          | clause: Str {
  saw_letter       | "How the witness knows it"          | "how the witness knows the letter"
  letter_identity  | "What it is"                        | "what the letter is"
  letter_author    | "Who wrote it"                      | "who wrote the letter"
  letter_delivery  | "How it was delivered"              | "how the letter was delivered"
  letter_date      | "When it was delivered"             | "when the letter was delivered"
  knows_room       | "How the witness knows the room"    | "how the witness knows the bedroom"
  photo_subject    | "What it shows"                     | "what is in the photograph"
  photo_maker      | "Who took it"                       | "who took the photograph"
  photo_date       | "When it was taken"                 | "when the photograph was taken"
  photo_accuracy   | "That it is fair and accurate"      | "that the photograph is fair and accurate"
  saw_sale         | "How the witness knows of the sale" | "how the witness knows about the sale"
  receipt_identity | "What it is"                        | "what the receipt is"
  receipt_maker    | "Who made it"                       | "who made the receipt"
  receipt_timing   | "That it was made at the sale"      | "that the receipt was made at the sale"
  knows_books      | "How the witness knows the records" | "how the witness knows the store’s records"
  receipt_routine  | "That it is a regular record"       | "that the store regularly makes such receipts"
  saw_note         | "How the witness knows it"          | "how the witness knows the note"
  note_identity    | "What it is"                        | "what the note is"
  note_delivery    | "How it was delivered"              | "how the note was delivered"
  note_date        | "When it was delivered"             | "when the note was delivered"
  knows_hand       | "How the witness knows the writing" | "how the witness knows the handwriting"
  note_author      | "Who wrote it"                      | "who wrote the note"
  unrepaired       | "That no repair was made"           | "that no repair was made"
  ruined_bed       | "What the leak ruined"              | "what the leak ruined"

  // These explain a concession on redirect.
  why_the_office   | "Its explanation on redirect"       | "why the letter went to the office"
  despite_work     | "Its explanation on redirect"       | "how she knows of the ceiling despite her work"
  flash_effect     | "Its explanation on redirect"       | "what difference the flash made"
  despite_absence  | "Its explanation on redirect"       | "how he can tell without having seen it written"
}

// What a witness has to establish about themselves before they may give a fact (Rule 4).
pub table basis_of(fact: Fact) -> Fact? {
  :letter_identity or :letter_author or :letter_delivery or :letter_date => :saw_letter
  :photo_subject or :photo_maker or :photo_date or :photo_accuracy => :knows_room
  :unrepaired or :ruined_bed                     => :knows_room
  :receipt_identity or :receipt_maker or :receipt_timing => :saw_sale
  :receipt_routine                               => :knows_books
  :note_identity or :note_delivery or :note_date => :saw_note
  :note_author                                   => :knows_hand
  :why_the_office                                => :saw_letter
  :despite_work or :flash_effect                 => :knows_room
  :despite_absence                               => :knows_hand
  :saw_letter or :knows_room or :saw_sale        => none
  :knows_books or :saw_note or :knows_hand       => none
}

// A basis needs no basis of its own, so support is never more than two answers deep.
claim every fact: Fact {
  if basis_of(fact) is some(basis) { basis_of(basis) is none }
}

// What a witness has to explain, after a concession about a fact, for their answers on it to count
// (Rule 11).
pub table explanation_of(fact: Fact) -> Fact? {
  :letter_delivery => :why_the_office
  :unrepaired      => :despite_work
  :photo_accuracy  => :flash_effect
  :note_author     => :despite_absence
  else             => none
}

// The fact that this one is the explanation of, if it is one.
pub table explained_by(explanation: Fact) -> Fact? {
  :why_the_office  => :letter_delivery
  :despite_work    => :unrepaired
  :flash_effect    => :photo_accuracy
  :despite_absence => :note_author
  else             => none
}

claim every fact: Fact {
  every other: Fact {
    (explanation_of(fact) == other) == (explained_by(other) == fact)
  }
}

// Rule 4 applies to an explanation as it does to the fact itself, and no explanation is shaken.
claim every fact: Fact {
  if explanation_of(fact) is some(explanation) {
    basis_of(fact) is not none
      and basis_of(explanation) == basis_of(fact)
      and explanation_of(explanation) is none
  }
}

// Whether an exhibit or a claim needs a fact. How a witness knows, and an explanation, matter only
// through the facts that rest on them.
pub fn is_required(fact: Fact) -> Bool { basis_of(fact) is not none and explained_by(fact) is none }
