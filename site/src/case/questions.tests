import ./exhibits { exhibit_for }
import ./rules { Rule, wording }

fn words_of(question: Question) -> Text { "{question.opening.words} {question.ending}" }

test "every fact can be asked for properly, and by leading" {
  fact = each(Fact.all)
  expect open_question(fact).fact == fact
  expect Question.all.any(it => it.fact == fact and it.form is :leading(_))
}

test "every question belongs to a subject, unless it's for redirect" {
  for question in Question.all {
    expect subjects.any(it => it.questions().has(question)) == not question.is_redirect()
  }
}

test "each explanation has one open question, and one that leads" {
  explanation = each(Fact.all.filter(it => explained_by(it) is not none))
  expect Question.all.filter(it => it.fact == explanation).map(it => it.form is :leading(_))
    == [false, true]
}

test "a witness needs the subject's exhibit in hand just for the facts whose questions name it" {
  subject = each(subjects)
  for fact in subject.bases() + subject.facts() {
    is_named = Question.all.any(it => it.fact == fact and it.ending.has('#'))
    expect exhibit_for(fact).map(it => Subject.exhibit(it))
      == if is_named { some(subject) } else { none }
  }
}

test "no two questions on a subject read alike" {
  questions = each(subjects).questions() + Question.all.filter(it => it.is_redirect())
  expect Set.of(questions.map(words_of)).size == questions.size
}

test "no question that passes as proper names a person, a date or a sum" {
  for question in Question.all.filter(it => it.form is :open | :neutral) {
    expect not ["Mr.", "Ms.", "October", "$"].any(word => question.ending.contains(word))
    expect question.opening != :isnt_it
  }
}

// No proof can read English. So a question gets an answer only once someone has listed it here,
// having seen that it asks for this fact, and that its words give none of the answer away.
table fair_questions(fact: Fact) -> List<Text> {
  :saw_letter or :saw_note            => ["How do you recognize #"]
  :letter_identity                    => ["What is #", "Do you know what # is"]
  :letter_author                      => ["Who wrote #"]
  :letter_delivery or :note_delivery  => ["How was # delivered"]
  :letter_date or :note_date          => ["When was # delivered"]
  :knows_room                         => ["How do you know the bedroom in 3B"]
  :photo_subject                      => ["What does # show"]
  :photo_maker                        => ["Who took #"]
  :photo_date                         => ["When was # taken", "Do you recall when # was taken"]
  :photo_accuracy                     => ["How does # compare with what you saw", "Does # fairly and accurately show what you saw"]
  :saw_sale                           => ["How do you know about the sale of the bed"]
  :receipt_identity or :note_identity => ["What is #"]
  :receipt_maker                      => ["Who made #", "Do you know who made #"]
  :receipt_timing                     => ["When was # made"]
  :knows_books                        => ["How do you know the store’s records"]
  :receipt_routine                    => ["What is the store’s practice for receipts like #", "Does the store make receipts like # as a regular practice"]
  :knows_hand                         => ["How do you know the handwriting on #, if you do"]
  :note_author                        => ["Who wrote #", "Do you know whose writing is on #"]
  :unrepaired                         => ["What repairs, if any, have been made to the ceiling"]
  :ruined_bed                         => ["What happened to the bed"]
  :why_the_office                     => ["What was your reason for delivering # the way you did"]
  :despite_work                       => ["How can you tell about repairs, when you are out all day"]
  :flash_effect                       => ["What difference, if any, did the flash make to #"]
  :despite_absence                    => ["How can you tell who wrote #, without having seen it written"]
}

test "the questions that pass as proper are just those that were read and found fair" {
  fact = each(Fact.all)
  proper = Question.all.filter(it => it.fact == fact and it.form is :open | :neutral)
  expect proper.map(words_of).sorted() == fair_questions(fact).sorted()
}

test "a question is secondhand just when it asks for a guess or for what was said" {
  cues = ["told", "heard", "suppose", "guess", "likely"]
  for question in Question.all {
    expect (question.form is :secondhand(_)) == cues.any(cue => question.ending.contains(cue))
    if question.form is :secondhand(quoted) { expect cues.any(cue => quoted.contains(cue)) }
  }
}

test "the words that are said to lead are in no fair question about the same fact" {
  for question in Question.all {
    :leading(quoted) = question.form else continue
    expect not fair_questions(question.fact).any(it => it.contains(quoted))
  }
}

test "a question that takes a yes or a no is allowed only in the words of a rule" {
  phrases = ["fairly and accurately", "as a regular practice"]
  expect phrases.all(phrase => Rule.all.any(rule => wording(rule).contains(phrase)))
  for question in Question.all {
    expect (question.form == :neutral) == phrases.any(phrase => question.ending.contains(phrase))
    if question.opening is :does | :did | :isnt_it { expect question.form != :open }
  }
}
