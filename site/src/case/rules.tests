// The judge goes by the tables and the lawyer by the printed rules, so the two have to agree.
import ./exhibits { Exhibit, required_facts }
import ./facts { Fact }

test "each number leads to the rule that rulings cite it for" {
  printed = [
    ("Rule 1. Marking and showing", "An exhibit must be marked"),
    ("Rule 2. Leading questions", "A question may not supply its own answer"),
    ("Rule 3. Personal knowledge", "Witnesses establish only what they saw"),
    ("Rule 4. How the witness knows", "Before giving a fact, a witness must say how"),
    ("Rule 5. Letters and notes", "A letter or note is admitted"),
    ("Rule 6. Photographs", "A photograph is admitted"),
    ("Rule 7. Receipts", "A receipt is admitted"),
    ("Rule 8. Testimony from memory", "Witnesses testify from memory"),
    ("Rule 9. Striking an answer", "You may have any answer of your own witnesses struck"),
    ("Rule 10. Findings", "A claim is supported only by an exhibit"),
    ("Rule 11. Cross-examination", "If the judge announces cross-examination"),
  ]
  expect Rule.all.size == printed.size
  for at, rule in Rule.all {
    (heading, opening) = printed[at]
    expect "{rule.citation()}. {rule.title}" == heading
    expect wording(rule).starts_with(opening)
  }
}

// The words in which a rule asks for a fact.
table requirement(fact: Fact) -> Str {
  :letter_identity or :note_identity or :receipt_identity => "what it is"
  :letter_author or :note_author     => "who wrote it"
  :letter_delivery or :note_delivery => "how it was delivered"
  :letter_date or :note_date         => "when"
  :photo_subject                     => "what it shows"
  :photo_maker                       => "who took it"
  :photo_date                        => "when it was taken"
  :photo_accuracy                    => "that it fairly and accurately shows what the witness saw"
  :receipt_maker                     => "who made it"
  :receipt_timing                    => "that it was made at the time of the sale"
  :receipt_routine                   => "that the business makes such receipts as a regular practice"
  else                               => "something that no rule asks for"
}

test "an exhibit's rule names its kind, and lists just the facts that the judge requires" {
  exhibit = each(Exhibit.all)
  (sentence, _) = wording(exhibit.rule).cut('.')
  (kinds, rest) = sentence.cut_text(" is admitted once testimony establishes ")
  listed = (rest else "").replace(", and ", ", ")
  expect kinds.contains(exhibit.name)
  expect listed.split_text(", ").list().sorted()
    == required_facts(exhibit).map(requirement).sorted()
}

test "reinstating is provided for in Rule 9, and in the two other rules that it bears on" {
  expect Rule.all.filter(it => wording(it).contains("reinstated")).map(it => it.number())
    == [8, 9, 11]
}
