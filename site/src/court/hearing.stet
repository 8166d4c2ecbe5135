// Runs the hearing: each of the lawyer's moves, and all that the others say in response.
import json { Json }
import ../case/challenges { Challenge, Ground }
import ../case/exhibits { Exhibit, exhibit_for }
import ../case/facts { Fact }
import ../case/questions { Question }
import ../case/testimony { personally_knows, reply }
import ../case/witnesses { Witness }
import ./cross {
  is_due, is_on_offer, is_sound, may_call, next_challenge, pending_challenge, witnesses_due,
}
import ./proofs/answers { is_as_given, is_honest, is_open_to_attack }
import ./proofs/motions {
  extends, is_target, motions_make_nothing_due, shakes_as_due, strikes_as_due,
}
import ./proofs/procedure { does_no_more, is_asking, is_carried_out, is_in_order, is_played }
import ./proofs/right_rulings { a_request_proves_nothing, as_ruling, is_proper }
import ./proofs/strikes { is_strike_of }
import ./record {
  Answer, Audience, Entry, Request, answer_at, has_rested, is_marked, is_struck, is_withdrawn,
  on_stand, was_admitted, was_shaken, was_shown,
}
import ./rulings { ruling_due }
import ./support { attests, has_attested }

pub type Move =
  | call(Witness)
  | mark(Exhibit)
  | show_opponent(Exhibit)
  | show_witness(Exhibit)
  | ask(Question)
  | offer(Exhibit)
  | strike(line: Int)
  | reinstate(line: Int)
  | rest
  | reopen
  | allow_cross
  | pass
  | let_go
  | object(Ground)

pub Move is Json

pub type Hearing { pub readonly record: List<Entry> }
  // Nobody is on the record at first hand about something that they don't personally know.
  claim every entry in @record { is_honest(entry) }
  // An answer keeps its witness's words and its label, so a reading can't pass for memory.
  claim every entry in @record { is_as_given(entry) }
  // Each ruling is the one that the entries before it call for, and none that's due is left out.
  claim every line in 0..@record.size { as_ruling(@record[line]) == ruling_due(@record[..line]) }
  claim ruling_due(@record) is none
  claim every line in 0..@record.size { is_in_order(@record[..line], @record[line]) }
  claim every entry in @record { is_open_to_attack(entry) }
  // Nothing but an answer is ever struck.
  claim every line: Int {
    if is_struck(@record, line) { answer_at(@record, line) is not none }
  }

pub fn Hearing.new() -> Hearing { Hearing { record: [] } }

pub fn replay(moves: [Move]) -> Hearing {
  var hearing = Hearing()
  for move in moves { hearing.play(move) }
  hearing
}

// Whether a move can be made at all. An improper one can, and draws an objection.
pub fn is_possible(record: [Entry], move: Move) -> Bool {
  if has_rested(record) { return move == :reopen }
  if pending_challenge(record) is not none { return move is :let_go | :object(_) }
  match move {
    :call(witness) => on_stand(record) != witness and may_call(record, witness)
    :mark(_) | :show_opponent(_) | :offer(_) => not is_done(record, move)
    :show_witness(_) => on_stand(record) is not none and not is_done(record, move)
    :ask(question) => on_stand(record) is some(witness) and is_on_offer(record, witness, question)
    :strike(line) => answer_at(record, line) is not none and not is_struck(record, line)
    :reinstate(line) => is_withdrawn(record, line)
    :rest => witnesses_due(record).is_empty()
    :allow_cross => record.is_empty()
    :pass => next_challenge(record) is not none
    :reopen | :let_go | :object(_) => false
  }
}

// Whether a move is a step with an exhibit that has already been taken.
pub fn is_done(record: [Entry], move: Move) -> Bool {
  match move {
    :mark(exhibit) => is_marked(record, exhibit)
    :show_opponent(exhibit) => was_shown(record, exhibit, :opponent)
    :show_witness(exhibit) =>
      on_stand(record) is some(witness) and was_shown(record, exhibit, :witness(witness))
    :offer(exhibit) => was_admitted(record, exhibit)
    else => false
  }
}

pub fn Hearing.play(edit self, move: Move) {
  // The record only grows.
  claim extends(old @record, @record)

  claim if is_possible(old @record, move) { is_carried_out(old @record, move, @record) }

  // No step is taken for the lawyer, so one that they forget stays undone.
  claim does_no_more(old @record, move, @record)

  // Whichever side moves, exactly the answers that the rules call for are struck.
  claim if is_possible(old @record, move) {
    strikes_as_due(old @record, move, @record)
  } else {
    @record == old @record
  }

  // Testimony is shaken just by the concession that the move lets in.
  claim if is_possible(old @record, move) { shakes_as_due(old @record, move, @record) }

  claim if move is :strike(line) and is_possible(old @record, move) {
    is_strike_of(old @record, @record, line)
  }

  if not is_possible(@record, move) { return }
  match move {
    :call(witness) => @enter(:called(witness))
    :mark(exhibit) => @enter(:marked(exhibit))
    :show_opponent(exhibit) => @show(exhibit, :opponent)
    :show_witness(exhibit) => @show(exhibit, :witness(@witness()))
    :ask(question) => @ask(@witness(), question)
    :offer(exhibit) => @offer(exhibit)
    :strike(line) => @withdraw(line)
    :reinstate(line) => @reinstate(line)
    :rest => @rest()
    :reopen => @enter(:reopened)
    :allow_cross => @enter(:announced)
    :pass => @pass()
    :let_go => @let_go(@challenge())
    :object(ground) => @object(@challenge(), ground)
  }
}

fn Hearing.witness(self) -> Witness { on_stand(@record) else panic("nobody is on the stand") }

fn Hearing.challenge(self) -> Challenge {
  pending_challenge(@record) else panic("he has asked nothing")
}

fn Hearing.show(edit self, exhibit: Exhibit, audience: Audience) {
  proved require if audience is :witness(witness) { on_stand(@record) == witness }
  claim is_played(
    old @record,
    if audience == :opponent { :show_opponent(exhibit) } else { :show_witness(exhibit) },
    @record,
  )

  if @submit(:show(exhibit, audience)) { @enter(:shown(exhibit, audience)) }
}

fn Hearing.ask(edit self, witness: Witness, question: Question) {
  proved require on_stand(@record) == witness and is_on_offer(@record, witness, question)
  claim is_asking(old @record, witness, question, @record)
  claim is_played(old @record, :ask(question), @record)

  if not @submit(:ask(witness, question)) { return }
  prove is_proper(old @record, :ask(witness, question))
  fact = question.fact
  is_repeat =
    @record.any(it => it is :answered(said) and said.witness == witness and said.fact == fact)
  given = reply(witness, fact, is_repeat)
  line = @record.size
  prove not is_struck(@record, line)
  @enter(:answered(Answer { witness, fact, source: given.source, words: given.words }))
  if given.source is :hearsay | :guess { _ = @submit(:strike(line, :landlord)) }
  prove line == old @record.size + if question.form == :neutral { 2 } else { 1 }
  prove attests(@record, line, witness, fact) == personally_knows(witness, fact)
}

fn Hearing.offer(edit self, exhibit: Exhibit) {
  claim is_played(old @record, :offer(exhibit), @record)

  @strike_readings(exhibit)
  _ = @submit(:offer(exhibit))
}

fn Hearing.withdraw(edit self, line: Int) {
  proved require answer_at(@record, line) is not none and not is_struck(@record, line)
  claim is_played(old @record, :strike(line), @record)
  claim is_strike_of(old @record, @record, line)

  _ = @submit(:strike(line, :tenant))
}

fn Hearing.reinstate(edit self, line: Int) {
  proved require is_withdrawn(@record, line)
  claim is_played(old @record, :reinstate(line), @record)

  @record.push(:requested(:reinstate(line)))
  @record.push(:ruled(:reinstated(line)))
  if ruling_due(@record) is some(restoring) { @record.push(:ruled(restoring)) }
}

fn Hearing.rest(edit self) {
  proved require witnesses_due(@record).is_empty()
  claim is_played(old @record, :rest, @record)

  for at, exhibit in Exhibit.all {
    invariant every line in old @record.size..@record.size {
      @record[line] is :requested(:strike(_, :landlord)) | :ruled(:struck(_, _))
    }

    // The readings for the exhibits before this one have been struck, and nothing else has.
    invariant every line: Int {
      is_struck(@record, line)
        == (is_struck(old @record, line) or any done: Exhibit {
          Int(done) < at and is_target(old @record, :offer(done), line)
        })
    }

    @strike_readings(exhibit)
  }

  prove every line: Int {
    is_struck(@record, line)
      == (is_struck(old @record, line) or is_target(old @record, :rest, line))
  }

  proof motions_make_nothing_due(old @record, @record)
  @enter(:rested)
}

fn Hearing.pass(edit self) {
  proved require next_challenge(@record) is not none
  claim is_played(old @record, :pass, @record)

  @enter(:passed)
  prove every witness: Witness {
    every fact: Fact {
      has_attested(@record, witness, fact) == has_attested(old @record, witness, fact)
    }
  }

  prove every challenge: Challenge { is_due(@record, challenge) == is_due(old @record, challenge) }
  prove @record == old @record + [Entry.passed]
  prove next_challenge(@record) == next_challenge(old @record)
  @press_on()
}

fn Hearing.let_go(edit self, challenge: Challenge) {
  proved require pending_challenge(@record) == challenge
  claim is_played(old @record, :let_go, @record)

  @enter(:replied(challenge))
  @press_on()
}

fn Hearing.object(edit self, challenge: Challenge, ground: Ground) {
  proved require pending_challenge(@record) == challenge
  claim is_played(old @record, :object(ground), @record)

  is_sustained = is_sound(@record, challenge, ground)
  @enter(:objected(challenge, ground, is_sustained))
  if not is_sustained { @enter(:replied(challenge)) }
  @press_on()
}

// The opponent asks his next question, or sits down.
fn Hearing.press_on(edit self) {
  @enter(if next_challenge(@record) is some(next) { :challenged(next) } else { :nothing_further })
}

// The opponent saves a motion against an answer read from notes until it will hurt the most.
fn Hearing.strike_readings(edit self, exhibit: Exhibit) {
  claim extends(old @record, @record)
  claim every line in old @record.size..@record.size {
    @record[line] is :requested(:strike(_, :landlord)) | :ruled(:struck(_, _))
  }

  claim every line: Int { answer_at(@record, line) == answer_at(old @record, line) }
  claim every line: Int {
    is_struck(@record, line)
      == (is_struck(old @record, line) or is_target(old @record, :offer(exhibit), line))
  }

  for line in 0..@record.size {
    // The readings before this line have been struck, and nothing else has.
    invariant every other: Int {
      is_struck(@record, other)
        == (is_struck(old @record, other)
          or (other < line and is_target(old @record, :offer(exhibit), other)))
    }

    answer = answer_at(@record, line) else continue
    is_reading = answer.source == :notes and exhibit_for(answer.fact) == exhibit
    if is_reading and not is_struck(@record, line) { _ = @submit(:strike(line, :landlord)) }
  }
}

// Puts a request on the record with its ruling, and returns false if an objection stopped it.
fn Hearing.submit(edit self, request: Request) -> Bool {
  proved require request is not :reinstate(_) and is_in_order(@record, :requested(request))
  claim if request is :strike(line, _) and answer_at(old @record, line) is not none {
    is_strike_of(old @record, @record, line)
  }

  claim extends(old @record, @record)
  claim every line: Int { answer_at(@record, line) == answer_at(old @record, line) }
  claim result == is_proper(old @record, request)
  claim every witness: Witness {
    every fact: Fact {
      was_shaken(@record, witness, fact) == was_shaken(old @record, witness, fact)
    }
  }

  claim every line: Int {
    is_struck(@record, line)
      == (is_struck(old @record, line)
        or (request is :strike(moved, _)
          and moved == line
          and answer_at(old @record, line) is not none))
  }

  @record.push(:requested(request))
  proof a_request_proves_nothing(old @record, @record, request)
  ruling = ruling_due(@record) else return true
  @record.push(:ruled(ruling))
  ruling is not :sustained(_)
}

// Puts an entry on the record. A concession, or an answer that brings an exhibit back, gets its
// ruling at once.
fn Hearing.enter(edit self, entry: Entry) {
  proved require entry is not :requested(_) | :ruled(_)
  proved require is_honest(entry) and is_as_given(entry) and is_open_to_attack(entry)
  proved require is_in_order(@record, entry)
  claim every line: Int { is_struck(@record, line) == is_struck(old @record, line) }

  @record.push(entry)
  if ruling_due(@record) is some(ruling) { @record.push(:ruled(ruling)) }
}
