// The order in which things may happen. `Hearing` is proved to keep to this, and none of it runs.
import ./hearing { Move }
import ./motions { is_target }
import ./record { Answer, Entry, answer_at, is_marked, is_struck, on_stand }

// Whether an entry may come next. Rulings are left to `ruling_due`.
pub spec fn is_in_order(before: [Entry], entry: Entry) -> Bool {
  match entry {
    :answered(answer) => is_invited(before, answer)
    :marked(exhibit) => not is_marked(before, exhibit)
    :shown(exhibit, audience) => before.last() == Entry.requested(:show(exhibit, audience))
    :requested(:ask(witness, _) | :show(_, :witness(witness))) => on_stand(before) == witness
    :requested(:strike(line, party)) => answer_at(before, line) is some(answer)
      and not is_struck(before, line)
      and (party == :tenant or answer.source is :hearsay | :guess | :notes)
    :requested(:offer(exhibit)) => are_motions_done(before, :offer(exhibit))
    :rested => are_motions_done(before, :rest)
    :requested(:show(_, :opponent)) | :called(_) | :ruled(_) | :reopened => true
  }
}

// A witness speaks only to answer a question that has just been allowed.
spec fn is_invited(before: [Entry], answer: Answer) -> Bool {
  line = if before.last() == Entry.ruled(:overruled) { before.size - 2 } else { before.size - 1 }
  line >= 0
    and before[line] is :requested(:ask(witness, question))
    and witness == answer.witness
    and question.fact == answer.fact
}

spec fn are_motions_done(record: [Entry], move: Move) -> Bool {
  every line: Int {
    if is_target(record, move, line) { is_struck(record, line) }
  }
}
