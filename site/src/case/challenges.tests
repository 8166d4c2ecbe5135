test "each of his questions has the witness, the fact and the reply that the owner gave it" {
  expect Challenge.all.map(it => "{it.witness.name} {it.fact.name} {it.response.name}: {it.words}")
    == [
      "tavares letter_delivery concedes: You never handed the letter to Mr. Crane, did you?",
      "tavares letter_delivery doesnt_know: The receptionist probably lost it, didn’t she?",
      "tavares unrepaired concedes: You’re at work all day, aren’t you?",
      "osei photo_accuracy concedes: You used a flash, didn’t you?",
      "osei ruined_bed doesnt_know: The neighbors say that bed was already worn out, don’t they?",
      "halloran receipt_routine denies: You sometimes skip the receipt, don’t you?",
      "dudek note_author concedes: You didn’t see the note written, did you?",
    ]
}

test "just the questions about the receptionist and the neighbors ask for a guess or hearsay" {
  expect Challenge.all.filter(it => it.is_secondhand) == [:receptionist, :neighbors]
}

test "a reply says “I don’t know” just when it's labeled so" {
  challenge = each(Challenge.all)
  expect reply_to(challenge).starts_with("I don’t know") == (challenge.response == :doesnt_know)
}
