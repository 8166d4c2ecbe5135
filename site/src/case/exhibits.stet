// The tenant's four exhibits, and what the rules require of each.
import json { Json }
import ./facts { Fact, basis_of }
import ./rules { Rule }

pub table Exhibit | label: Str | title: Str                      | rule: Rule {
  letter          | "Letter"   | "The letter asking for repairs" | :letters
  photograph      | "Photo"    | "The photograph of the ceiling" | :photographs
  receipt         | "Receipt"  | "The receipt for a new bed"     | :receipts
  note            | "Note"     | "The note in green ink"         | :letters
}

pub Exhibit is Json

pub table required_facts(exhibit: Exhibit) -> [Fact; 4] {
  :letter     => [:letter_identity, :letter_author, :letter_delivery, :letter_date]
  :photograph => [:photo_subject, :photo_maker, :photo_date, :photo_accuracy]
  :receipt    => [:receipt_identity, :receipt_maker, :receipt_timing, :receipt_routine]
  :note       => [:note_identity, :note_delivery, :note_date, :note_author]
}

// No exhibit comes in on the word of someone who needn't say how they know.
claim every exhibit: Exhibit {
  required_facts(exhibit).all(fact => basis_of(fact) is not none)
}

// The exhibit that a witness has to have been shown, to be asked about a fact (Rule 1).
pub table exhibit_for(fact: Fact) -> Exhibit? {
  :saw_letter or :letter_identity or :letter_author => :letter
  :letter_delivery or :letter_date                  => :letter
  :photo_subject or :photo_maker or :photo_date or :photo_accuracy => :photograph
  :receipt_identity or :receipt_maker               => :receipt
  :receipt_timing or :receipt_routine               => :receipt
  :saw_note or :note_identity or :note_delivery or :note_date => :note
  :knows_hand or :note_author                       => :note
  :why_the_office                                   => :letter
  :flash_effect                                     => :photograph
  :despite_absence                                  => :note
  :knows_room or :saw_sale or :knows_books or :unrepaired or :ruined_bed => none
  :despite_work                                     => none
}

claim every exhibit: Exhibit {
  required_facts(exhibit).all(fact => exhibit_for(fact) == exhibit)
}
