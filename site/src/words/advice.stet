// What the supervising attorney says.
import ../court/cross { witnesses_due }
import ../court/hearing { Move }
import ../court/record { Entry }

// A hint names the fact and the opening, and leaves the lawyer to finish the question.
pub fn hint(record: [Entry], move: Move) -> Text {
  match move {
    :mark(exhibit) => "Mark the {exhibit.name}, so that the record has a name for it."
    :show_opponent(exhibit) => "Show the {exhibit.name} to Mr. Pruitt. He’s entitled to a look."
    :show_witness(exhibit) => "Show the {exhibit.name} to the witness before you ask about it."
    :call(witness) if witnesses_due(record).has(witness) =>
      "Recall {witness.title}. Mr. Pruitt may ask about the answer that you reinstated."
    :call(witness) => "Call {witness.title}, who has first-hand knowledge that you still need."
    :ask(question) if question.is_redirect() => "On redirect, have the witness explain {question.fact.clause}. Open with “{question.opening.words}”, and don’t lead."
    :ask(question) => "Establish {question.fact.clause}. Open with “{question.opening.words}”, and keep the answer out of it."
    :offer(exhibit) => "You have every fact. Offer the {exhibit.name}."
    :rest => "That’s everything we came with. Rest your case."
    :pass => "That’s all from this witness for now. Pass the witness to Mr. Pruitt."
    :let_go => "That’s a fair question, and he is allowed to lead. Let it go."
    :object(:secondhand) =>
      "The witness can’t know that at first hand. Object to it as a guess or hearsay."
    :object(:beyond_direct) =>
      "This witness has no answer on the record about that. Object that it’s beyond the direct."
    :strike(_) | :reinstate(_) | :reopen | :allow_cross | :object(:leading) =>
      panic("the coach never advises that")
  }
}
