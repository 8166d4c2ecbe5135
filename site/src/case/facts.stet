// Everything that testimony can establish in Tavares v. Crane.

// `label` heads a row of a checklist, and `clause` fits in a sentence such as "Nothing shows …".
pub table Fact     | label: Str                          | clause: Str {
  saw_letter       | "How the witness knows it"          | "how the witness knows the letter"
  letter_identity  | "What it is"                        | "what the letter is"
  letter_author    | "Who wrote it"                      | "who wrote the letter"
  letter_delivery  | "How it was delivered"              | "how the letter was delivered"
  letter_date      | "When it was delivered"             | "when the letter was delivered"
  knows_room       | "How the witness knows the room"    | "how the witness knows the bedroom"
  photo_subject    | "What it shows"                     | "what is in the photograph"
  photo_maker      | "Who took it"                       | "who took the photograph"
  photo_date       | "When it was taken"                 | "when the photograph was taken"
  photo_accuracy   | "That it is fair and accurate"      | "that the photograph is fair and accurate"
  saw_sale         | "How the witness knows of the sale" | "how the witness knows about the sale"
  receipt_identity | "What it is"                        | "what the receipt is"
  receipt_maker    | "Who made it"                       | "who made the receipt"
  receipt_timing   | "That it was made at the sale"      | "that the receipt was made at the sale"
  knows_books      | "How the witness knows the records" | "how the witness knows the store’s records"
  receipt_routine  | "That it is a regular record"       | "that the store regularly makes such receipts"
  saw_note         | "How the witness knows it"          | "how the witness knows the note"
  note_identity    | "What it is"                        | "what the note is"
  note_delivery    | "How it was delivered"              | "how the note was delivered"
  note_date        | "When it was delivered"             | "when the note was delivered"
  knows_hand       | "How the witness knows the writing" | "how the witness knows the handwriting"
  note_author      | "Who wrote it"                      | "who wrote the note"
  unrepaired       | "That no repair was made"           | "that no repair was made"
  ruined_bed       | "What the leak ruined"              | "what the leak ruined"
}

// What a witness has to establish about themselves before they may give a fact (Rule 4).
pub table basis_of(fact: Fact) -> Fact? {
  :letter_identity or :letter_author or :letter_delivery or :letter_date => :saw_letter
  :photo_subject or :photo_maker or :photo_date or :photo_accuracy => :knows_room
  :unrepaired or :ruined_bed                     => :knows_room
  :receipt_identity or :receipt_maker or :receipt_timing => :saw_sale
  :receipt_routine                               => :knows_books
  :note_identity or :note_delivery or :note_date => :saw_note
  :note_author                                   => :knows_hand
  :saw_letter or :knows_room or :saw_sale        => none
  :knows_books or :saw_note or :knows_hand       => none
}

// A basis needs no basis of its own, so support is never more than two answers deep.
claim every fact: Fact {
  if basis_of(fact) is some(basis) { basis_of(basis) is none }
}
