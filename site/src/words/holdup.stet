// The page's notice that Mr. Pruitt has questions to be faced.
import ../court/cross { next_challenge, pending_challenge, witnesses_due }
import ../court/record { Entry }
import ./prose { listed }

// Why the lawyer can't call another witness or rest, if they can't.
pub fn holdup_in(record: [Entry]) -> Text? {
  if pending_challenge(record) is not none {
    return "Mr. Pruitt has asked a question. Let it go or object, before you do anything else."
  }

  if next_challenge(record) is some(next) {
    return "Mr. Pruitt has questions for {next.witness.title}. Pass the witness before you call another or rest."
  }

  absent = witnesses_due(record).map(it => "{it.title}")
  if absent.is_empty() { return none }
  whom = if absent.size == 1 { "that witness" } else { "each of them" }
  "Mr. Pruitt has questions for {listed(absent, "and")}. Recall and pass {whom} before you call another or rest."
}
