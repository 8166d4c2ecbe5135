test "an exhibit is called by its number once it has one" {
  unmarked = Setting { witness: :osei, marked: [:note] }
  marked = Setting { witness: :osei, marked: [:note, :photograph] }
  expect unmarked.sentence(:photo_who) == "Who took this photograph?"
  expect marked.sentence(:photo_who) == "Who took Exhibit 2?"
}

test "a witness is asked about themselves as “you”" {
  osei = Setting { witness: :osei, marked: [:photograph] }
  dudek = Setting { witness: :dudek, marked: [:photograph] }
  expect osei.sentence(:photo_did_take) == "Did you take Exhibit 1?"
  expect dudek.sentence(:photo_did_take) == "Did Mr. Osei take Exhibit 1?"
}

test "every question is filled in, and has the words that the judge would quote from it" {
  setting = Setting { witness: each(Witness.all), marked: [:letter, :note] }
  for question in Question.all {
    expect not setting.sentence(question).has('#')
    expect setting.sentence(question).contains(setting.offending_words(question))
  }
}
