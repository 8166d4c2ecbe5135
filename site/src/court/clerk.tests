// A plain model of a whole hearing, written from the printed rules. Where the court rereads its
// record, the clerk keeps running notes. They share the case's tables, and none of the court's
// code.
import ../case/challenges { Challenge, Ground }
import ../case/claims { Claim }
import ../case/exhibits { Exhibit, exhibit_for, required_facts }
import ../case/facts { Fact, basis_of, explained_by }
import ../case/questions { Question }
import ../case/sources { Source }
import ../case/testimony { reply }
import ../case/witnesses { Witness }
import ../words/transcript { speeches }
import ./cross { pending_challenge }
import ./findings { supported_claims }
import ./hearing { Hearing, Move }
import ./scripts { all_admitted, at_line, letter_before_cross, letter_sidestepped }
import ./wandering { Whim, advised_moves, beginnings, moves_for }

data Note { witness: Witness, fact: Fact, source: Source }

type Clerk {
  line_count: Int = 0,
  rulings: List<Text> = [],
  is_closed: Bool = false,
  witness: Witness? = none,
  marked: List<Exhibit> = [],
  seen_by_opponent: List<Exhibit> = [],
  seen_by_witnesses: List<(Witness, Exhibit)> = [],
  admitted: List<Exhibit> = [],
  set_aside: List<Exhibit> = [],
  asked: List<(Witness, Fact)> = [],
  // The answers that aren't struck, by their lines, and those that the lawyer may have back.
  notes: Map<Int, Note> = Map(),
  withdrawn: Map<Int, Note> = Map(),
  // The questions that Mr. Pruitt may yet ask, and those of them that wait for an answer on direct.
  unasked: List<Challenge> = [],
  postponed: List<Challenge> = [],
  // Those that are left in this turn of his. The first has just been asked.
  turn: List<Challenge> = [],
  conceded: List<(Witness, Fact)> = [],
}

fn Clerk.hear(edit self, move: Move) {
  if @is_closed != (move == :reopen) { return }
  if @turn.is_empty() == (move is :let_go | :object(_)) { return }
  if move is :call(_) | :rest and not @questions_due().is_empty() { return }
  awaited = Witness.all.filter(it => not @questions_for(it).is_empty())
  is_recall = move is :call(called) and awaited.has(called)
  if move is :call(_) | :rest and not awaited.is_empty() and not is_recall { return }
  match move {
    :call(witness) => if @witness != witness {
      @witness = witness
      @line_count += 1
    }
    :mark(exhibit) => if not @marked.has(exhibit) {
      @marked.push(exhibit)
      @line_count += 1
    }
    :show_opponent(exhibit) => if not @seen_by_opponent.has(exhibit) and @hear_showing(exhibit) {
      @seen_by_opponent.push(exhibit)
    }
    :show_witness(exhibit) => {
      viewing = (@witness else return, exhibit)
      if not @seen_by_witnesses.has(viewing) and @hear_showing(exhibit) {
        @seen_by_witnesses.push(viewing)
      }
    }
    :ask(question) => @hear_question(question)
    :offer(exhibit) => if not @admitted.has(exhibit) { @hear_offer(exhibit) }
    :strike(line) => if @notes.get(line) is some(note) {
      @withdrawn[line] = note
      @strike(line)
    }
    :reinstate(line) => {
      @notes[line] = @withdrawn.swap_remove(line) else return
      @line_count += 1
      @rule("Reinstated", 9)
      @restore_the_founded()
    }
    :rest | :reopen => {
      for exhibit in Exhibit.all { @strike_readings(exhibit) }
      @is_closed = move == :rest
      @line_count += 1
    }
    :allow_cross => if @line_count == 0 {
      @rule("Cross-examination is allowed", 11)
      @unasked = Challenge.all
    }
    :pass => {
      @turn = @questions_due()
      if not @turn.is_empty() { @line_count += 2 }
    }
    :let_go => @hear_cross(none)
    :object(ground) => @hear_cross(ground)
  }
}

fn Clerk.questions_due(self) -> List<Challenge> { @questions_for(@witness else return []) }

fn Clerk.questions_for(self, witness: Witness) -> List<Challenge> {
  if not @asked.any(it => it.0 == witness) { return [] }
  @unasked
    .filter(it => it.witness == witness)
    .filter(
      it => exhibit_for(it.fact).map(seen => @seen_by_witnesses.has((witness, seen))) != false
    )
    .filter(it => not @postponed.has(it) or @has_said(witness, it.fact))
}

fn Clerk.hear_cross(edit self, ground: Ground?) {
  challenge = @turn.remove(0)
  is_stopped = match ground {
    none | some(:leading) => false
    some(:secondhand) => challenge is :receptionist | :neighbors
    some(:beyond_direct) => not @has_said(challenge.witness, challenge.fact)
  }

  if ground is some(made) {
    @rule(
      if is_stopped { "Sustained" } else { "Overruled" },
      if made == :secondhand { 3 } else { 11 },
    )
  }

  if is_stopped and ground == :beyond_direct {
    @postponed.push(challenge)
  } else {
    @unasked.retain(it => it != challenge)
  }

  if not is_stopped { @line_count += 1 }
  if not is_stopped and challenge.response == :concedes {
    @conceded.push((challenge.witness, challenge.fact))
    @rule("Shaken", 11)
    @set_aside_the_unfounded()
  }

  // His next question, or "Nothing further."
  @line_count += 1
}

fn Clerk.hear_showing(edit self, exhibit: Exhibit) -> Bool {
  @line_count += 1
  if @marked.has(exhibit) { @line_count += 1 } else { @rule("Sustained", 1) }
  @marked.has(exhibit)
}

fn Clerk.hear_question(edit self, question: Question) {
  witness = @witness else return
  fact = question.fact
  if explained_by(fact) is some(shaken) and not @conceded.has((witness, shaken)) { return }
  @line_count += 1
  if @rule_against(witness, question) is some(number) {
    @rule("Sustained", number)
    return
  }

  if question.form == :neutral { @rule("Overruled", 2) }
  source = reply(witness, fact, @asked.has((witness, fact))).source
  @asked.push((witness, fact))
  @notes[@line_count] = Note { witness, fact, source }
  @line_count += 1
  if source is :hearsay | :guess { @strike(@line_count - 1) }
  @restore_the_founded()
}

fn Clerk.restore_the_founded(edit self) {
  for exhibit in copy @set_aside {
    if @has_foundation(exhibit) {
      @rule("Restored", 9)
      @set_aside.retain(it => it != exhibit)
    }
  }
}

fn Clerk.rule_against(self, witness: Witness, question: Question) -> Int? {
  if exhibit_for(question.fact) is some(exhibit)
      and not @seen_by_witnesses.has((witness, exhibit)) {
    return 1
  }

  if question.form is :leading(_) { return 2 }
  if question.form is :secondhand(_) { return 3 }
  if @has_said(witness, try basis_of(question.fact)) { none } else { 4 }
}

fn Clerk.hear_offer(edit self, exhibit: Exhibit) {
  @strike_readings(exhibit)
  @line_count += 1
  number = match exhibit {
    :letter | :note => 5
    :photograph => 6
    :receipt => 7
  }

  if not @seen_by_opponent.has(exhibit) {
    @rule("Sustained", 1)
  } else if @has_foundation(exhibit) {
    @rule("Admitted", number)
    @admitted.push(exhibit)
  } else {
    @rule("Sustained", number)
  }
}

fn Clerk.strike_readings(edit self, exhibit: Exhibit) {
  for line, note in copy @notes {
    if note.source == :notes and required_facts(exhibit).has(note.fact) { @strike(line) }
  }
}

fn Clerk.strike(edit self, line: Int) {
  note = @notes.swap_remove(line) else return
  @line_count += 1
  @rule("Struck", match note.source {
    :hearsay | :guess => 3
    :notes => 8
    else => 9
  })

  @set_aside_the_unfounded()
}

fn Clerk.set_aside_the_unfounded(edit self) {
  @set_aside = @admitted.filter(it => @set_aside.has(it) or not @has_foundation(it))
}

fn Clerk.rule(edit self, verdict: Str, number: Int) {
  @line_count += 1
  @rulings.push("{verdict} under Rule {number}")
}

fn Clerk.has_said(self, witness: Witness, fact: Fact) -> Bool {
  @notes.any((_, it) => it.witness == witness and it.fact == fact and it.source != :nothing)
}

fn Clerk.has_proof(self, fact: Fact) -> Bool {
  Witness.all.any(who => {
    is_clear = not @conceded.has((who, fact))
      or @notes.any((_, it) => it.witness == who and explained_by(it.fact) == fact)
    is_clear and @has_said(who, fact) and @has_said(who, basis_of(fact) else fact)
  })
}

fn Clerk.has_foundation(self, exhibit: Exhibit) -> Bool {
  required_facts(exhibit).all(fact => @has_proof(fact))
}

fn Clerk.finds_for(self, pleaded: Claim) -> Bool {
  if pleaded.testimony is some(fact) and not @has_proof(fact) { return false }
  pleaded.exhibits.any(it => @admitted.has(it) and not @set_aside.has(it))
}

// Makes a move before both, and compares what the judge says aloud with what the clerk expects.
fn play_both(edit hearing: Hearing, edit clerk: Clerk, move: Move) {
  start = hearing.record.size
  clerk.rulings.clear()
  hearing.play(move)
  clerk.hear(move)

  var rulings = List<Text>()
  for line in start..hearing.record.size {
    for speech in speeches(hearing.record, line) {
      if speech.speaker == :judge { rulings.push(speech.words.cut('.').0) }
    }
  }

  expect rulings == clerk.rulings
  expect hearing.record.size == clerk.line_count
  expect pending_challenge(hearing.record) == clerk.turn.first()
  expect supported_claims(hearing.record) == Claim.all.filter(it => clerk.finds_for(it))
}

test "the court agrees with the clerk after every move" (whims: List<Whim>) {
  var hearing = Hearing(), clerk = Clerk {}
  for move in each(beginnings) { play_both(edit hearing, edit clerk, move) }
  for whim in whims {
    was_closed = clerk.is_closed
    for move in moves_for(hearing, whim) { play_both(edit hearing, edit clerk, move) }
    if was_closed { play_both(edit hearing, edit clerk, :reopen) }
  }
}

fn every_move(line_count: Int) -> List<Move> {
  var moves = Witness.all.map(it => Move.call(it)) + Question.all.map(it => Move.ask(it))
  for it in Exhibit.all {
    moves += [:mark(it), :show_opponent(it), :show_witness(it), :offer(it)]
  }

  for line in -1..=line_count { moves += [:strike(line), :reinstate(line)] }
  moves + Ground.all.map(it => Move.object(it)) + [:rest, :reopen, :allow_cross, :pass, :let_go]
}

test "they agree on every move that could be made, at each point of a winning hearing" {
  set_time_limit(120s)
  var hearing = Hearing(), clerk = Clerk {}
  for move in each(beginnings) { play_both(edit hearing, edit clerk, move) }
  for advised in advised_moves(hearing, :exhibit(each(Exhibit.letter, Exhibit.note)), 120)
      + [:rest, :reopen] {
    for move in every_move(hearing.record.size) {
      var other_hearing = copy hearing, other_clerk = copy clerk
      play_both(edit other_hearing, edit other_clerk, move)
    }

    play_both(edit hearing, edit clerk, advised)
  }

  expect supported_claims(hearing.record) == Claim.all
}

test "they agree on every question to every witness, after each strike in a won hearing" {
  set_time_limit(120s)
  var hearing = Hearing(), clerk = Clerk {}
  for move in all_admitted { play_both(edit hearing, edit clerk, move) }
  play_both(edit hearing, edit clerk, :strike(each(clerk.notes.keys())))
  for witness in Witness.all {
    play_both(edit hearing, edit clerk, :call(witness))
    for exhibit in Exhibit.all { play_both(edit hearing, edit clerk, :show_witness(exhibit)) }
    for question in Question.all { play_both(edit hearing, edit clerk, :ask(question)) }
  }

  expect supported_claims(hearing.record) == Claim.all
}

test "they agree on striking any two answers of a won hearing, and reinstating them" {
  set_time_limit(120s)
  var won = Hearing(), won_clerk = Clerk {}
  for move in all_admitted { play_both(edit won, edit won_clerk, move) }
  lines = won_clerk.notes.keys()
  first = each(lines)
  for second in lines {
    var hearing = copy won, clerk = copy won_clerk
    for move in [Move.strike(first), :strike(second), :reinstate(first), :reinstate(second)] {
      play_both(edit hearing, edit clerk, move)
    }

    expect supported_claims(hearing.record) == supported_claims(won.record)
  }
}

test "they agree on every way to meet his questions, whichever answer was struck first" {
  set_time_limit(120s)
  var hearing = Hearing(), clerk = Clerk {}
  for move in letter_before_cross { play_both(edit hearing, edit clerk, move) }

  for move in [:strike(at_line(each(1, 9, 15))), Move.pass] {
    play_both(edit hearing, edit clerk, move)
  }

  for _ in 0..3 {
    play_both(edit hearing, edit clerk, each([Move.let_go] + Ground.all.map(it => Move.object(it))))
  }

  for move in advised_moves(hearing, :story, 120) + [:rest] {
    play_both(edit hearing, edit clerk, move)
  }

  expect supported_claims(hearing.record) == Claim.all
}

test "they agree on every move, while a witness who has left is awaited and once she is back" {
  set_time_limit(120s)
  var hearing = Hearing(), clerk = Clerk {}
  for move in letter_sidestepped
      + [:call(each(Witness.osei, Witness.dudek)), :reinstate(at_line(15))] {
    play_both(edit hearing, edit clerk, move)
  }

  for advised in advised_moves(hearing, :story, 120) + [:rest] {
    for move in every_move(hearing.record.size) {
      var other_hearing = copy hearing, other_clerk = copy clerk
      play_both(edit other_hearing, edit other_clerk, move)
    }

    play_both(edit hearing, edit clerk, advised)
  }

  expect supported_claims(hearing.record) == Claim.all
}
