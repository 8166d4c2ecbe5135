import ../case/sources { Source }
import ./record { Answer }
import ./scripts { at_line }
import ./wandering { Whim, beginnings, wander }

fn said(witness: Witness, fact: Fact, source: Source = :memory) -> Entry {
  :answered(Answer { witness, fact, source, words: "" })
}

test "a fact needs its own witness's account of how they know" {
  borrowed = [said(:tavares, :knows_room), said(:osei, :photo_subject)]
  own = [said(:osei, :knows_room), said(:osei, :photo_subject)]
  expect not is_proved(borrowed, :photo_subject)
  expect supporting_lines(own, :photo_subject) == [at_line(2)]
}

test "hearsay, a guess and “I don't know” prove nothing" {
  source = each(Source.hearsay, Source.guess, Source.nothing)
  expect not is_proved(
    [said(:osei, :knows_room), said(:osei, :photo_date, source: source)],
    :photo_date,
  )
  expect not is_proved(
    [said(:osei, :knows_room, source: source), said(:osei, :photo_date)],
    :photo_date,
  )
}

test "an answer counts again once its witness has explained afresh how they know" {
  var record: List<Entry> = [said(:osei, :knows_room), said(:osei, :photo_maker)]
  record.push(:ruled(:struck(at_line(1), :striking)))
  expect missing_facts(record, :photograph).size == 4
  record.push(said(:osei, :knows_room))
  expect missing_facts(record, :photograph) == [:photo_subject, :photo_date, :photo_accuracy]
}

test "support matches a notebook from which struck answers are torn out" (whims: List<Whim>) {
  record = wander(each(beginnings), whims).record
  var notebook = Map<Int, (Witness, Fact)>()
  var owed = List<(Witness, Fact)>()
  for line, entry in record {
    match entry {
      :replied(it) if it.response == :concedes => owed.push((it.witness, it.fact))
      :answered(it) if it.source is :memory | :notes => notebook[line] = (it.witness, it.fact)
      :ruled(:struck(struck, _)) => _ = notebook.swap_remove(struck)
      :ruled(:reinstated(back)) => if record[back] is :answered(it)
          and it.source is :memory | :notes {
        notebook[back] = (it.witness, it.fact)
      }
      else => {}
    }
  }

  for fact in Fact.all {
    var lines = List<Int>()
    for line, (witness, given) in notebook {
      is_clear = not owed.has((witness, fact))
        or notebook.values().has((witness, explanation_of(fact) else panic("it has one")))
      if given == fact and is_clear and notebook.values().has((witness, basis_of(fact) else fact)) {
        lines.push(line)
      }
    }

    expect supporting_lines(record, fact) == lines.sorted()
  }
}
