// Ties the edition to what moves do. A fixed set of hearings is outlined with none of its wording,
// and the outlines are hashed.
import codec
import json
import random
import sha256 { Sha256 }
import test_tabs { css, open_tab }
import ./case/challenges { Challenge, Ground }
import ./case/claims { Claim }
import ./case/exhibits { Exhibit, exhibit_for, required_facts }
import ./case/facts { Fact, basis_of, explained_by }
import ./case/questions { Question }
import ./case/testimony { reply }
import ./case/witnesses { Witness }
import ./court/cross { has_cross, pending_challenge }
import ./court/findings { is_supported }
import ./court/hearing { Hearing, Move, replay }
import ./court/record { Entry, Ruling, answer_at, on_stand }
import ./court/scripts {
  all_admitted, at_line, letter_explained, letter_sidestepped, receipt_restored_by_notes,
}
import ./court/support { has_attested, is_in_evidence, is_proved }
import ./saves { current_edition }

// An edition has a hash for each of three sets of hearings.
data Fingerprints { direct: Text, cross: Text, reinstating: Text }

// One row for each edition, in order. If a hash comes out differently, add a row and raise
// `current_edition`. Replace a hash only for a change to this file, to the scripts that it plays,
// or to a name in the code.
const editions = [
  Fingerprints {
    direct: "0c37d5366ec91823",
    cross: "5bb35926982b9b2a",
    reinstating: "01c7f3850cd9a539",
  },
]

const expected = editions[current_edition - 1]

expect editions.size == current_edition

fn fingerprint(take hash: Sha256) -> Text { codec.hex(hash.digest()[..8]) }

test "the same moves give the same lines, kinds of answer and rulings, until the edition changes" {
  set_time_limit(120s)
  var hash = Sha256()
  add_tables(edit hash)
  for script in [all_admitted, receipt_restored_by_notes] { add_every_next_move(edit hash, script) }
  add_random_hearings(edit hash, [], 40)
  expect fingerprint(hash) == expected.direct
}

test "so do the same moves in a hearing with cross-examination" {
  set_time_limit(120s)
  var hash = Sha256()
  add_questions(edit hash, sorted_redirects)
  for it in sorted_redirects { hash.add(explained_by(it.fact)?.name else "-") }
  for it in Challenge.all {
    hash.add("{it.name} {it.witness.name} {it.fact.name} {it.is_secondhand} {it.response.name} ")
  }

  add_every_next_move(edit hash, letter_explained)
  add_random_hearings(edit hash, [:allow_cross], 20)
  expect fingerprint(hash) == expected.cross
}

test "so do the same moves in a hearing where answers are reinstated" {
  set_time_limit(120s)
  var hash = Sha256()
  recalled: List<Move> = [:call(:osei), :reinstate(at_line(15)), :call(:tavares), :pass, :let_go]
  add_every_next_move(edit hash, letter_sidestepped + recalled)
  for script in [all_admitted, receipt_restored_by_notes, letter_explained, letter_sidestepped] {
    add_every_reinstatement(edit hash, replay(script))
  }

  expect fingerprint(hash) == expected.reinstating
}

// A saved strike names its answer by line. If a later version gave any move more or fewer lines,
// hearings that people have saved would quietly strike something else.
test "a hearing that was saved by an earlier version of this edition still strikes the same answer"
    with test_tabs {
  saved = [
    `{"show_opponent":"photograph"},{"call":"osei"},{"mark":"photograph"}`,
    `{"show_opponent":"photograph"},{"show_witness":"photograph"},{"ask":"room_how_known"}`,
    `{"ask":"photo_besides"},{"ask":"photo_fair"},{"ask":"sale_how_known"}`,
    `{"ask":"books_how_known"},{"ask":"photo_when"},{"offer":"photograph"},"rest","reopen"`,
    `{"ask":"photo_what"},{"ask":"photo_when"},{"ask":"photo_who"},{"offer":"photograph"}`,
    `{"ask":"bed_what"},{"strike":38}`,
  ]
  tab = open_tab("/")
  tab.store(:local, "hearing", `{"edition":1,"has_begun":true,"moves":[` + saved.join(",") + "]}")
  expect tab.texts(css("del")) == [
    "I didn’t go along, but Noemi told me all about it.",
    "One moment, I have it on a card. Here we are: ‘October 9.’",
    "The mattress and bedding were soaked through from the leak. I helped carry them to the curb.",
  ]
}

// Relabeling one answer would shift the lines too. Most questions take two, and these take more.
table long_exchanges(called: Witness) -> Str {
  :tavares  => "photo_who 4, photo_when 4, photo_recall_when 4, photo_fair 3, books_how_known 4, hand_how_known 4"
  :osei     => "letter_how_sent 4, letter_when 4, photo_fair 3, sale_how_known 4, note_when 4, hand_how_known 4"
  :halloran => "room_how_known 4, routine_regular 3"
  :dudek    => "photo_who 4, photo_when 4, photo_recall_when 4, photo_fair 3, repairs_what 4, bed_what 4"
}

test "each question, to each witness, takes as many lines as it does in saved hearings" {
  called = each(Witness.all)
  var hearing = replay([:call(called)]), long = List<Text>()
  for exhibit in Exhibit.all {
    hearing.play(:mark(exhibit))
    hearing.play(:show_witness(exhibit))
  }

  for question in Question.all {
    start = hearing.record.size
    hearing.play(:ask(question))
    if question.is_redirect() {
      expect hearing.record.size == start
      continue
    }

    count = hearing.record.size - start
    if count != 2 { long.push("{question.name} {count}") }
    hearing.play(:ask(question))
    expect hearing.record.size == start + 2 * count
  }

  expect long.join(", ") == long_exchanges(called)
}

// The order in which the page lists things is no part of an edition.
const sorted_witnesses = Witness.all.sorted_by(it => it.name)
const sorted_exhibits = Exhibit.all.sorted_by(it => it.name)
const sorted_questions = Question.all.filter(it => not it.is_redirect()).sorted_by(it => it.name)
const sorted_redirects = Question.all.filter(it => it.is_redirect()).sorted_by(it => it.name)
const reactions = Ground.all.sorted_by(it => it.name).map(it => Move.object(it)) + [Move.let_go]

// Every label in the case, whether or not the hearings below come to depend on it.
fn add_tables(edit hash: Sha256) {
  add_questions(edit hash, sorted_questions)
  for exhibit in sorted_exhibits { hash.add(names(required_facts(exhibit))) }
  for pleaded in Claim.all.sorted_by(it => it.name) {
    hash.add(pleaded.exhibits.map(it => it.name).sorted().join(" "))
    hash.add(pleaded.testimony?.name else "-")
  }
}

fn add_questions(edit hash: Sha256, questions: [Question]) {
  for question in questions {
    form = match question.form {
      :open => "open"
      :neutral => "neutral"
      :leading(_) => "leading"
      :secondhand(_) => "secondhand"
    }

    fact = question.fact
    hash.add("{question.name} {form} {fact.name} ")
    hash.add("{basis_of(fact)?.name else "-"} {exhibit_for(fact)?.name else "-"} ")
    for witness in sorted_witnesses {
      for is_repeat in [false, true] { hash.add(reply(witness, fact, is_repeat).source.name) }
    }
  }
}

fn add_every_next_move(edit hash: Sha256, script: [Move]) {
  var hearing = Hearing()
  for scripted in script + [Move.rest, Move.reopen] {
    for move in every_move(hearing) {
      var other = copy hearing
      add_move(edit hash, edit other, move)
    }

    hearing.play(scripted)
  }
}

// Any two answers are struck. One is asked for back, and both are after resting.
fn add_every_reinstatement(edit hash: Sha256, hearing: Hearing) {
  lines = strikes(hearing).filter_map(it => if it is :strike(line) { some(line) } else { none })
  for first in lines {
    for second in lines {
      var other = copy hearing
      for move in [
        Move.strike(first),
        :strike(second),
        :reinstate(first),
        :rest,
        :reopen,
        :reinstate(first),
        :reinstate(second),
      ] {
        add_move(edit hash, edit other, move)
      }
    }
  }
}

// Each of these keeps mostly to proper questions on one or two exhibits, so that they get in.
fn add_random_hearings(edit hash: Sha256, beginning: [Move], count: Int) {
  var rng = random.new(1)
  for first in sorted_exhibits {
    for second in sorted_exhibits {
      steps = steps_toward(first) + steps_toward(second)
      for _ in 0..count {
        add_random_hearing(edit hash, edit rng, replay(beginning), steps)
      }
    }
  }
}

fn add_random_hearing(
  edit hash: Sha256,
  edit rng: random.Rng,
  take hearing: Hearing,
  steps: List<Move>,
) {
  for _ in 0..200 {
    choices = match rng.below(20) {
      _ if pending_challenge(hearing.record) is not none => copy reactions
      0 => every_move(hearing)
      1 => strikes(hearing)
      2..=4 => sorted_witnesses.map(it => Move.call(it))
      5..=6 if has_cross(hearing.record) => [Move.pass]
      7..=9 if has_cross(hearing.record) => sorted_redirects.map(it => Move.ask(it))
      else => steps.filter(it => not is_cumulative(hearing.record, it))
    }

    add_move(edit hash, edit hearing, rng.choice(choices) else :rest)
    hearing.play(:reopen)
    var rested = copy hearing
    add_move(edit hash, edit rested, :rest)
  }
}

// With few facts proved twice, a strike often sets an exhibit aside.
fn is_cumulative(record: [Entry], move: Move) -> Bool {
  :ask(question) = move else return false
  if basis_of(question.fact) is not none { return is_proved(record, question.fact) }
  on_stand(record) is some(witness) and has_attested(record, witness, question.fact)
}

fn steps_toward(exhibit: Exhibit) -> List<Move> {
  needed = required_facts(exhibit).flat_map(fact => [fact, basis_of(fact) else fact])
  asked = sorted_questions.filter(it => needed.has(it.fact) and it.form is :open | :neutral)
  asked.map(it => Move.ask(it)) + handling(exhibit)
}

fn handling(exhibit: Exhibit) -> List<Move> {
  [:mark(exhibit), :show_opponent(exhibit), :show_witness(exhibit), :offer(exhibit)]
}

fn every_move(hearing: Hearing) -> List<Move> {
  sorted_witnesses.map(it => Move.call(it))
    + sorted_questions.map(it => Move.ask(it))
    + sorted_exhibits.flat_map(handling)
    + strikes(hearing)
    + [:strike(at_line(1)), :rest, :reopen]
    + cross_moves(hearing)
}

fn cross_moves(hearing: Hearing) -> List<Move> {
  if not has_cross(hearing.record) { return [] }
  sorted_redirects.map(it => Move.ask(it)) + reactions + [:pass, :allow_cross]
}

fn strikes(hearing: Hearing) -> List<Move> {
  var moves = List<Move>()
  for line in 0..hearing.record.size {
    if answer_at(hearing.record, line) is not none { moves.push(:strike(line)) }
  }

  moves
}

fn add_move(edit hash: Sha256, edit hearing: Hearing, move: Move) {
  start = hearing.record.size
  hearing.play(move)
  hash.add(json.encode(move))
  for entry in hearing.record[start..] { hash.add("{outline(entry)}\n") }
  if hearing.record[start..].all(it => it is not :ruled(_) | :rested) { return }

  // These follow from rulings too: what is set aside, and the findings.
  for exhibit in sorted_exhibits { hash.add("{is_in_evidence(hearing.record, exhibit)}") }
  for pleaded in Claim.all.sorted_by(it => it.name) {
    hash.add("{is_supported(hearing.record, pleaded)}")
  }
}

fn outline(entry: Entry) -> Text {
  match entry {
    :called(witness) => "called {witness.name}"
    :marked(exhibit) => "marked {exhibit.name}"
    :requested(:show(exhibit, _)) => "show {exhibit.name}"
    :requested(:ask(witness, question)) => "ask {witness.name} {question.name}"
    :requested(:offer(exhibit)) => "offer {exhibit.name}"
    :requested(:strike(line, party)) => "strike {line} {party.name}"
    :requested(:reinstate(line)) => "reinstate {line}"
    :ruled(ruling) => "{ruling_outline(ruling)} under {ruling.rule().number()}"
    :shown(exhibit, _) => "shown {exhibit.name}"
    :answered(answer) => "answered {answer.witness.name} {answer.fact.name} {answer.source.name}"
    :rested => "rested"
    :reopened => "reopened"
    :announced => "announced"
    :passed => "passed"
    :challenged(challenge) => "challenged {challenge.name}"
    :objected(_, ground, is_sustained) =>
      "{ground.name} {is_sustained} under {ground.rule.number()}"
    :replied(challenge) => "replied {challenge.name} {challenge.response.name}"
    :nothing_further => "nothing further"
  }
}

fn ruling_outline(ruling: Ruling) -> Text {
  match ruling {
    :sustained(:unmarked(_)) => "unmarked"
    :sustained(:not_shown(_, _)) => "not shown"
    :sustained(:leading(_)) => "leading"
    :sustained(:secondhand(_)) => "secondhand"
    :sustained(:no_basis(_, basis)) => "no basis {basis.name}"
    :sustained(:no_foundation(_, missing)) => "no foundation {names(missing)}"
    :overruled => "overruled"
    :admitted(exhibit) => "admitted {exhibit.name}"
    :struck(line, _) => "struck {line}"
    :reinstated(line) => "reinstated {line}"
    :restored(exhibit, line) => "restored {exhibit.name} {line}"
    :shaken(witness, fact) => "shaken {witness.name} {fact.name}"
  }
}

fn names(facts: [Fact]) -> Text { facts.map(it => it.name).sorted().join(" ") }
