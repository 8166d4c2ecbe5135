// Ties the edition to what moves do. A fixed set of hearings is outlined with none of its wording,
// and the outlines are hashed.
import codec
import json
import random
import sha256 { Sha256 }
import ./case/claims { Claim }
import ./case/exhibits { Exhibit, exhibit_for, required_facts }
import ./case/facts { Fact, basis_of }
import ./case/questions { Question }
import ./case/testimony { reply }
import ./case/witnesses { Witness }
import ./court/findings { is_supported }
import ./court/hearing { Hearing, Move, replay }
import ./court/record { Entry, Ruling, answer_at }
import ./court/scripts { all_admitted }
import ./court/support { is_in_evidence }
import ./saves { current_edition }

// One for each edition, in order. If the test fails, add a line and raise `current_edition`.
// Replace a line only for a change to this file, to the script that it plays, or to a name in the
// code.
const fingerprints = ["58843965c72a5701"]

test "the same moves give the same lines, kinds of answer and rulings, until the edition changes" {
  var hash = Sha256()
  add_tables(edit hash)
  add_every_next_move(edit hash)
  add_detours(edit hash)
  expect fingerprints.size == current_edition
  expect codec.hex(hash.digest()[..8]) == fingerprints[current_edition - 1]
}

// The order in which the page lists things is no part of an edition.
const sorted_witnesses = Witness.all.sorted_by(it => it.name)
const sorted_exhibits = Exhibit.all.sorted_by(it => it.name)
const sorted_questions = Question.all.sorted_by(it => it.name)

// Every label in the case, whether or not the hearings below come to depend on it.
fn add_tables(edit hash: Sha256) {
  for question in sorted_questions {
    form = match question.form {
      :open => "open"
      :neutral => "neutral"
      :leading(_) => "leading"
      :secondhand(_) => "secondhand"
    }

    fact = question.fact
    hash.add("{question.name} {form} {fact.name} ")
    hash.add("{basis_of(fact)?.name else "-"} {exhibit_for(fact)?.name else "-"} ")
    for witness in sorted_witnesses {
      for is_repeat in [false, true] { hash.add(reply(witness, fact, is_repeat).source.name) }
    }
  }

  for exhibit in sorted_exhibits { hash.add(names(required_facts(exhibit))) }
  for pleaded in Claim.all.sorted_by(it => it.name) {
    hash.add(pleaded.exhibits.map(it => it.name).sorted().join(" "))
    hash.add(pleaded.testimony?.name else "-")
  }
}

fn add_every_next_move(edit hash: Sha256) {
  var hearing = Hearing()
  for scripted in all_admitted + [:rest, :reopen] {
    for move in every_move(hearing) {
      var other = copy hearing
      add_move(edit hash, edit other, move)
    }

    hearing.play(scripted)
  }
}

// These leave the script partway, and mix its moves with strikes and with any other move, so that
// exhibits are set aside and restored.
fn add_detours(edit hash: Sha256) {
  var rng = random.new(1)
  for start in 0..=all_admitted.size {
    var hearing = replay(all_admitted[..start])
    for _ in 0..150 {
      choices = match rng.below(8) {
        0 => strikes(hearing)
        1..=2 => every_move(hearing)
        else => copy all_admitted
      }

      add_move(edit hash, edit hearing, rng.choice(choices) else :rest)
      add_move(edit hash, edit hearing, :reopen)
    }
  }
}

fn every_move(hearing: Hearing) -> List<Move> {
  var moves = sorted_witnesses.map(it => Move.call(it)) + sorted_questions.map(it => Move.ask(it))
  for it in sorted_exhibits {
    moves += [:mark(it), :show_opponent(it), :show_witness(it), :offer(it)]
  }

  moves + strikes(hearing) + [:strike(0), :rest, :reopen]
}

fn strikes(hearing: Hearing) -> List<Move> {
  var moves = List<Move>()
  for line in 0..hearing.record.size {
    if answer_at(hearing.record, line) is not none { moves.push(:strike(line)) }
  }

  moves
}

fn add_move(edit hash: Sha256, edit hearing: Hearing, move: Move) {
  start = hearing.record.size
  hearing.play(move)
  hash.add(json.encode(move))
  for entry in hearing.record[start..] { hash.add("{outline(entry)}\n") }
  if hearing.record[start..].all(it => it is not :ruled(_) | :rested) { return }

  // These follow from rulings too: what is set aside, and the findings.
  for exhibit in sorted_exhibits { hash.add("{is_in_evidence(hearing.record, exhibit)}") }
  for pleaded in Claim.all.sorted_by(it => it.name) {
    hash.add("{is_supported(hearing.record, pleaded)}")
  }
}

fn outline(entry: Entry) -> Text {
  match entry {
    :called(witness) => "called {witness.name}"
    :marked(exhibit) => "marked {exhibit.name}"
    :requested(:show(exhibit, _)) => "show {exhibit.name}"
    :requested(:ask(witness, question)) => "ask {witness.name} {question.name}"
    :requested(:offer(exhibit)) => "offer {exhibit.name}"
    :requested(:strike(line, party)) => "strike {line} {party.name}"
    :ruled(ruling) => "{ruling_outline(ruling)} under {ruling.rule().number()}"
    :shown(exhibit, _) => "shown {exhibit.name}"
    :answered(answer) => "answered {answer.witness.name} {answer.fact.name} {answer.source.name}"
    :rested => "rested"
    :reopened => "reopened"
  }
}

fn ruling_outline(ruling: Ruling) -> Text {
  match ruling {
    :sustained(:unmarked(_)) => "unmarked"
    :sustained(:not_shown(_, _)) => "not shown"
    :sustained(:leading(_)) => "leading"
    :sustained(:secondhand(_)) => "secondhand"
    :sustained(:no_basis(_, basis)) => "no basis {basis.name}"
    :sustained(:no_foundation(_, missing)) => "no foundation {names(missing)}"
    :overruled => "overruled"
    :admitted(exhibit) => "admitted {exhibit.name}"
    :struck(line, _) => "struck {line}"
    :restored(exhibit, line) => "restored {exhibit.name} {line}"
  }
}

fn names(facts: [Fact]) -> Text { facts.map(it => it.name).sorted().join(" ") }
