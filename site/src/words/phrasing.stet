// Turns a question into the words that counsel says.
import ../case/exhibits { Exhibit, exhibit_for }
import ../case/questions { Question }
import ../case/witnesses { Witness }

// Who is being asked, and the exhibits that have been marked, in the order of their numbers.
pub data Setting { witness: Witness, marked: List<Exhibit> }

pub fn number_of(marked: [Exhibit], exhibit: Exhibit) -> Int? { (try marked.find(exhibit)) + 1 }

// "Exhibit 2", or "this receipt" for one that has no number yet.
pub fn name_of(marked: [Exhibit], exhibit: Exhibit) -> Text {
  number = number_of(marked, exhibit) else return "this {exhibit.name}"
  "Exhibit {number}"
}

fn Setting.fill(self, question: Question, words: Str) -> Text {
  addressed = words.replace(@witness.title, "you")
  exhibit = exhibit_for(question.fact) else return addressed
  addressed.replace("#", name_of(@marked, exhibit))
}

pub fn Setting.ending(self, question: Question) -> Text { "{@fill(question, question.ending)}?" }

pub fn Setting.sentence(self, question: Question) -> Text {
  "{question.opening.words} {@ending(question)}"
}

// The words that make a question improper, for the judge to quote.
pub fn Setting.offending_words(self, question: Question) -> Text {
  match question.form {
    :leading(words) | :secondhand(words) => @fill(question, words)
    :open | :neutral => ""
  }
}
