// What the supervising attorney says.
import ../case/facts { basis_of }
import ../case/questions { Question }
import ../court/hearing { Move }

// A hint names the fact and the opening, and leaves the lawyer to finish the question.
pub fn hint(move: Move) -> Text {
  match move {
    :mark(exhibit) => "Mark the {exhibit.name}, so that the record has a name for it."
    :show_opponent(exhibit) => "Show the {exhibit.name} to Mr. Pruitt. He’s entitled to a look."
    :show_witness(exhibit) => "Show the {exhibit.name} to the witness before you ask about it."
    :call(witness) => "Call {witness.title}, who has first-hand knowledge that you still need."
    :ask(question) => "Establish {question.fact.clause}. Open with “{question.opening.words}”, and keep the answer out of it."
    :offer(exhibit) => "You have every fact. Offer the {exhibit.name}."
    :rest => "That’s everything we came with. Rest your case."
    :strike(_) | :reopen => panic("the coach never advises that")
  }
}
