// The questions that can be put together. Each is an opening and an ending.
import json { Json }
import ./exhibits { Exhibit, exhibit_for, required_facts }
import ./facts { Fact, basis_of, explained_by }

pub table Opening | words: Str {
  who             | "Who"
  what            | "What"
  when            | "When"
  how             | "How"
  do_you          | "Do you"
  does            | "Does"
  did             | "Did"
  isnt_it         | "Isn’t it true that"
}

// A neutral question takes a yes or a no, but only in the words of a rule. A leading one holds the
// words that supply its answer, and a secondhand one those that ask for a guess or for hearsay.
pub type Form = open | neutral | leading(Text) | secondhand(Text)

// In an ending, # stands for the exhibit. A witness's name becomes "you" when they are the one who
// is asked, so a name is only ever followed by a verb that suits both.
pub table Question     | opening: Opening | ending: Str                                   | fact: Fact                        | form: Form {
  letter_how_known     | :how             | "do you recognize #"                          | :saw_letter                       | :open
  letter_watched       | :did             | "you sit at the kitchen table while # was written" | :saw_letter                  | :leading("sit at the kitchen table")
  letter_what          | :what            | "is #"                                        | :letter_identity                  | :open
  letter_know_what     | :do_you          | "know what # is"                              | :letter_identity                  | :open
  letter_recognize_as  | :do_you          | "recognize # as the request for repairs"      | :letter_identity                  | :leading("as the request for repairs")
  letter_who           | :who             | "wrote #"                                     | :letter_author                    | :open
  letter_who_else      | :who             | "wrote #, if not the tenant"                  | :letter_author                    | :leading("if not the tenant")
  letter_true_author   | :isnt_it         | "Ms. Tavares wrote #"                         | :letter_author                    | :leading("Ms. Tavares wrote")
  letter_by_hand       | :how             | "did # get to the office, by hand"            | :letter_delivery                  | :leading("by hand")
  letter_how_sent      | :how             | "was # delivered"                             | :letter_delivery                  | :open
  letter_told          | :what            | "were you told about the delivery of #"       | :letter_delivery                  | :secondhand("were you told")
  letter_when          | :when            | "was # delivered"                             | :letter_date                      | :open
  letter_that_day      | :when            | "on October 12 was # delivered"               | :letter_date                      | :leading("on October 12")
  letter_true_date     | :isnt_it         | "# was delivered on October 12"               | :letter_date                      | :leading("on October 12")

  room_how_known       | :how             | "do you know the bedroom in 3B"               | :knows_room                       | :open
  room_true_visits     | :isnt_it         | "you have often been in that bedroom"         | :knows_room                       | :leading("you have often been in that bedroom")
  photo_besides        | :what            | "does # show, besides a moldy ceiling"        | :photo_subject                    | :leading("besides a moldy ceiling")
  photo_what           | :what            | "does # show"                                 | :photo_subject                    | :open
  photo_shows_leak     | :does            | "# show the leak in the bedroom ceiling"      | :photo_subject                    | :leading("the leak in the bedroom ceiling")
  photo_who            | :who             | "took #"                                      | :photo_maker                      | :open
  photo_suppose        | :who             | "do you suppose took #"                       | :photo_maker                      | :secondhand("do you suppose")
  photo_did_take       | :did             | "Mr. Osei take #"                             | :photo_maker                      | :leading("Mr. Osei take")
  photo_when           | :when            | "was # taken"                                 | :photo_date                       | :open
  photo_recall_day     | :do_you          | "recall that # was taken on October 9"        | :photo_date                       | :leading("on October 9")
  photo_recall_when    | :do_you          | "recall when # was taken"                     | :photo_date                       | :open
  photo_compare        | :how             | "does # compare with what you saw"            | :photo_accuracy                   | :open
  photo_fair           | :does            | "# fairly and accurately show what you saw"   | :photo_accuracy                   | :neutral
  photo_true_likeness  | :isnt_it         | "the ceiling looked exactly like #"           | :photo_accuracy                   | :leading("looked exactly like")

  sale_how_known       | :how             | "do you know about the sale of the bed"       | :saw_sale                         | :open
  sale_stood           | :did             | "you stand at the register during the sale"   | :saw_sale                         | :leading("stand at the register")
  receipt_what         | :what            | "is #"                                        | :receipt_identity                 | :open
  receipt_recognize_as | :do_you          | "recognize # as the $486 receipt"             | :receipt_identity                 | :leading("as the $486 receipt")
  receipt_who_owner    | :who             | "made #, the owner"                           | :receipt_maker                    | :leading("the owner")
  receipt_who          | :who             | "made #"                                      | :receipt_maker                    | :open
  receipt_know_who     | :do_you          | "know who made #"                             | :receipt_maker                    | :open
  receipt_when         | :when            | "was # made"                                  | :receipt_timing                   | :open
  receipt_guess_when   | :when            | "would you guess # was made"                  | :receipt_timing                   | :secondhand("would you guess")
  receipt_true_timing  | :isnt_it         | "# was printed on the spot"                   | :receipt_timing                   | :leading("printed on the spot")
  books_how_known      | :how             | "do you know the store’s records"             | :knows_books                      | :open
  books_true_keeper    | :isnt_it         | "you keep the store’s books yourself"         | :knows_books                      | :leading("you keep the store’s books yourself")
  routine_what         | :what            | "is the store’s practice for receipts like #" | :receipt_routine                  | :open
  routine_regular      | :does            | "the store make receipts like # as a regular practice" | :receipt_routine         | :neutral
  routine_every_sale   | :does            | "the store, careful as it is, print one like # for every sale" | :receipt_routine | :leading("careful as it is, print one like # for every sale")

  note_how_known       | :how             | "do you recognize #"                          | :saw_note                         | :open
  note_found           | :did             | "you find # yourself and keep it"             | :saw_note                         | :leading("find # yourself and keep it")
  note_what_reply      | :what            | "is #, the reply to the letter"               | :note_identity                    | :leading("the reply to the letter")
  note_what            | :what            | "is #"                                        | :note_identity                    | :open
  note_how_sent        | :how             | "was # delivered"                             | :note_delivery                    | :open
  note_taped           | :did             | "someone tape # to the door"                  | :note_delivery                    | :leading("tape # to the door")
  note_when            | :when            | "was # delivered"                             | :note_date                        | :open
  note_true_date       | :isnt_it         | "# came on October 19"                        | :note_date                        | :leading("on October 19")
  hand_how_known       | :how             | "do you know the handwriting on #, if you do" | :knows_hand                       | :open
  hand_work_orders     | :do_you          | "know the writing on # from six years of work orders" | :knows_hand               | :leading("from six years of work orders")
  note_likely          | :who             | "is likely to have written #"                 | :note_author                      | :secondhand("is likely to have")
  note_who             | :who             | "wrote #"                                     | :note_author                      | :open
  note_know_whose      | :do_you          | "know whose writing is on #"                  | :note_author                      | :open
  note_true_author     | :isnt_it         | "Mr. Crane wrote #"                           | :note_author                      | :leading("Mr. Crane wrote")

  repairs_heard        | :what            | "have you heard about repairs"                | :unrepaired                       | :secondhand("have you heard")
  repairs_what         | :what            | "repairs, if any, have been made to the ceiling" | :unrepaired                    | :open
  repairs_true_none    | :isnt_it         | "Mr. Crane never fixed the ceiling"           | :unrepaired                       | :leading("never fixed the ceiling")
  bed_what             | :what            | "happened to the bed"                         | :ruined_bed                       | :open
  bed_how_badly        | :how             | "badly did the leak ruin the bed"             | :ruined_bed                       | :leading("the leak ruin the bed")
  bed_soaked           | :did             | "the leak soak the mattress"                  | :ruined_bed                       | :leading("the leak soak the mattress")

  // On redirect.
  office_reason        | :what            | "was your reason for delivering # the way you did" | :why_the_office              | :open
  office_by_lease      | :did             | "you take # to the office because the lease says to" | :why_the_office            | :leading("because the lease says to")
  work_how_known       | :how             | "can you tell about repairs, when you are out all day" | :despite_work            | :open
  work_every_night     | :isnt_it         | "you see the same stain every night"          | :despite_work                     | :leading("you see the same stain every night")
  flash_what           | :what            | "difference, if any, did the flash make to #" | :flash_effect                     | :open
  flash_only_lit       | :did             | "the flash only make # easier to see"         | :flash_effect                     | :leading("only make # easier to see")
  unseen_how_known     | :how             | "can you tell who wrote #, without having seen it written" | :despite_absence     | :open
  unseen_anywhere      | :isnt_it         | "you would know the writing on # anywhere"    | :despite_absence                  | :leading("you would know the writing on # anywhere")
}

pub Question is Json

// Such a question belongs to no subject, and can be asked only after the concession that it mends.
pub fn Question.is_redirect(self) -> Bool { explained_by(@fact) is not none }

// Rule 1 covers questions about an exhibit, so it can stop just those that name one.
claim every question: Question {
  question.ending.has('#') == (exhibit_for(question.fact) is not none)
}

// What a line of questions is about: one exhibit, or the story that no exhibit tells.
pub type Subject = exhibit(Exhibit) | story
pub Subject is Json

pub const subjects: List<Subject> = Exhibit.all.map(it => Subject.exhibit(it)) + [Subject.story]

pub fn Subject.facts(self) -> List<Fact> {
  match self {
    :exhibit(exhibit) => required_facts(exhibit).list()
    :story => [:unrepaired, :ruined_bed]
  }
}

pub fn Subject.bases(self) -> List<Fact> {
  Fact.all.filter(basis => @facts().any(fact => basis_of(fact) == basis))
}

pub fn Subject.facts_on(self, basis: Fact) -> List<Fact> {
  @facts().filter(fact => basis_of(fact) == basis)
}

pub fn Subject.questions(self) -> List<Question> {
  asked_for = @bases() + @facts()
  Question.all.filter(it => asked_for.has(it.fact))
}

// The first question that asks for a fact and draws no objection to its form.
pub fn open_question(fact: Fact) -> Question {
  found = Question.all.first_where(it => it.fact == fact and it.form == :open)
  found else panic("every fact has an open question")
}
