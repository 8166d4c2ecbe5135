test "every fact can be asked for properly, and by leading" {
  fact = each(Fact.all)
  expect open_question(fact).fact == fact
  expect Question.all.any(it => it.fact == fact and it.form is :leading(_))
}

test "every question belongs to a subject" {
  expect Question.all.all(question => subjects.any(it => it.questions().has(question)))
}

test "no two questions on a subject read alike" {
  questions = each(subjects).questions()
  expect Set.of(questions.map(it => "{it.opening.words} {it.ending}")).size == questions.size
}

test "no question that passes as proper names a person, a date or a sum" {
  for question in Question.all.filter(it => it.form is :open | :neutral) {
    expect not ["Mr.", "Ms.", "October", "$"].any(word => question.ending.contains(word))
    expect question.opening != :isnt_it
  }
}
