// The order in which things may happen, and what each move has to achieve. `Hearing` is proved to
// keep to this.
import ../../case/challenges { Challenge, Ground }
import ../../case/exhibits { Exhibit }
import ../../case/questions { Question }
import ../../case/testimony { personally_knows }
import ../../case/witnesses { Witness }
import ../cross { is_on_offer, is_sound, next_challenge, pending_challenge, witnesses_due }
import ../hearing { Move }
import ../record {
  Answer, Audience, Entry, answer_at, is_marked, is_struck, is_withdrawn, on_stand,
}
import ../support { attests }
import ./motions { extends, is_target, shakes_as_due, strikes_as_due }
import ./reinstating { is_reinstatement_of }
import ./right_rulings { is_proper }

// Whether an entry may come next. Rulings are left to `ruling_due`.
pub spec fn is_in_order(before: [Entry], entry: Entry) -> Bool {
  match entry {
    :answered(answer) => is_invited(before, answer)
    :marked(exhibit) => not is_marked(before, exhibit)
    :shown(exhibit, audience) => before.last() == Entry.requested(:show(exhibit, audience))
    :requested(:ask(witness, question)) =>
      on_stand(before) == witness and is_on_offer(before, witness, question)
    :requested(:show(_, :witness(witness))) => on_stand(before) == witness
    :requested(:strike(line, party)) => answer_at(before, line) is some(answer)
      and not is_struck(before, line)
      and (party == :tenant or answer.source is :hearsay | :guess | :notes)
    :requested(:reinstate(line)) => is_withdrawn(before, line)
    :requested(:offer(exhibit)) => are_motions_done(before, :offer(exhibit))
    :rested => are_motions_done(before, :rest) and witnesses_due(before).is_empty()
    :called(witness) => next_challenge(before) is none
      and (witnesses_due(before).is_empty() or witnesses_due(before).has(witness))
    :nothing_further => next_challenge(before) is none
    :announced => before.is_empty()
    :passed => next_challenge(before) is not none
    :challenged(challenge) => next_challenge(before) == challenge
    :objected(challenge, ground, is_sustained) =>
      pending_challenge(before) == challenge and is_sustained == is_sound(before, challenge, ground)
    :replied(challenge) => is_allowed(before, challenge)
    :requested(:show(_, :opponent)) | :ruled(_) | :reopened => true
  }
}

// Whether a question of his has just been let go, or an objection to it overruled.
spec fn is_allowed(before: [Entry], challenge: Challenge) -> Bool {
  pending_challenge(before) == challenge
    or (before.last() is some(:objected(asked, _, false)) and asked == challenge)
}

// A witness speaks only to answer a question that has just been allowed.
spec fn is_invited(before: [Entry], answer: Answer) -> Bool {
  line = if before.last() == Entry.ruled(:overruled) { before.size - 2 } else { before.size - 1 }
  line >= 0
    and before[line] is :requested(:ask(witness, question))
    and witness == answer.witness
    and question.fact == answer.fact
}

spec fn are_motions_done(record: [Entry], move: Move) -> Bool {
  every line: Int {
    if is_target(record, move, line) { is_struck(record, line) }
  }
}

// All that `Hearing.play` claims of a move that can be made. Each kind of move proves it for
// itself, which keeps the proofs short.
pub spec fn is_played(before: [Entry], move: Move, after: [Entry]) -> Bool {
  extends(before, after)
    and is_carried_out(before, move, after)
    and does_no_more(before, move, after)
    and strikes_as_due(before, move, after)
    and shakes_as_due(before, move, after)
}

pub spec fn does_no_more(before: [Entry], move: Move, after: [Entry]) -> Bool {
  every line in before.size..after.size { is_authorized(move, after[line]) }
}

// Whether a move may add an entry. What the others say in response is left to `is_in_order`.
spec fn is_authorized(move: Move, entry: Entry) -> Bool {
  match entry {
    :called(witness) => move == :call(witness)
    :marked(exhibit) => move == :mark(exhibit)
    :requested(:show(exhibit, :opponent)) => move == :show_opponent(exhibit)
    :requested(:show(exhibit, :witness(_))) => move == :show_witness(exhibit)
    :requested(:ask(_, question)) => move == :ask(question)
    :requested(:offer(exhibit)) => move == :offer(exhibit)
    :requested(:strike(line, :tenant)) => move == :strike(line)
    :requested(:reinstate(line)) => move == :reinstate(line)
    :rested => move == :rest
    :reopened => move == :reopen
    :announced => move == :allow_cross
    :passed => move == :pass
    :objected(_, ground, _) => move == :object(ground)
    :replied(_) => move is :let_go | :object(_)
    :challenged(_) | :nothing_further => move is :pass | :let_go | :object(_)
    :requested(:strike(_, :landlord)) | :ruled(_) | :shown(_, _) | :answered(_) => true
  }
}

// A hearing that ignored every move would be in order too, so a possible move has to do its job.
pub spec fn is_carried_out(before: [Entry], move: Move, after: [Entry]) -> Bool {
  match move {
    :call(witness) => after == before + [Entry.called(witness)]
    :mark(exhibit) => after == before + [Entry.marked(exhibit)]
    :show_opponent(exhibit) => is_showing(before, exhibit, :opponent, after)
    :show_witness(exhibit) =>
      on_stand(before) is some(witness) and is_showing(before, exhibit, :witness(witness), after)
    :ask(question) =>
      on_stand(before) is some(witness) and is_asking(before, witness, question, after)
    :offer(exhibit) =>
      after.size >= before.size + 2 and after[after.size - 2] == :requested(:offer(exhibit))
    :strike(line) => after.get(before.size) == Entry.requested(:strike(line, :tenant))
    :reinstate(line) => is_reinstatement_of(before, after, line)
    :rest => after.last() == Entry.rested
    :reopen => after == before + [Entry.reopened]
    :allow_cross => after == before + [Entry.announced]
    :pass => next_challenge(before) is some(challenge)
      and after == before + [Entry.passed, Entry.challenged(challenge)]
    :let_go => pending_challenge(before) is some(challenge)
      and after.get(before.size) == Entry.replied(challenge)
      and goes_on(after)
    :object(ground) => pending_challenge(before) is some(challenge)
      and is_objecting(before, challenge, ground, after)
      and goes_on(after)
  }
}

// The witness replies unless the objection is sustained.
pub spec fn is_objecting(
  before: [Entry],
  challenge: Challenge,
  ground: Ground,
  after: [Entry],
) -> Bool {
  is_sustained = is_sound(before, challenge, ground)
  after.get(before.size) == Entry.objected(challenge, ground, is_sustained)
    and (after.get(before.size + 1) == Entry.replied(challenge)) == not is_sustained
}

spec fn goes_on(after: [Entry]) -> Bool { after.last() is some(:challenged(_) | :nothing_further) }

spec fn is_showing(before: [Entry], exhibit: Exhibit, audience: Audience, after: [Entry]) -> Bool {
  after.size == before.size + 2
    and after[before.size] == :requested(:show(exhibit, audience))
    and (after[before.size + 1] == :shown(exhibit, audience)) == is_marked(before, exhibit)
}

// A proper question is answered, and the answer stands just if the witness personally knows.
pub spec fn is_asking(
  before: [Entry],
  witness: Witness,
  question: Question,
  after: [Entry],
) -> Bool {
  line = if question.form == :neutral { before.size + 2 } else { before.size + 1 }
  after.get(before.size) == Entry.requested(:ask(witness, question))
    and if is_proper(before, :ask(witness, question)) {
      line < after.size
        and after[line] is :answered(_)
        and attests(after, line, witness, question.fact) == personally_knows(witness, question.fact)
    } else {
      after.size == before.size + 2
    }
}
