import ./facts { basis_of }

test "every fact is known to someone who can say how they know it" {
  fact = each(Fact.all)
  basis = basis_of(fact) else fact
  expect Witness.all.any(who => personally_knows(who, fact) and personally_knows(who, basis))
}

test "Mr. Osei reads the date from a card, and remembers it when asked again" {
  expect reply(:osei, :photo_date, false).source == :notes
  expect reply(:osei, :photo_date, true).source == :memory
}

// What someone in the room would take an answer for, from its words alone.
fn sounds_like(words: Str) -> Source {
  if has_any(words, ["told me", "tells me", "says that", "I heard"]) { return :hearsay }
  if has_any(words, [
    "suppose", "imagine", "should think", "might have", "looks like", "Probably", "maybe",
  ]) {
    return :guess
  }

  if has_any(words, ["on a card", "on a sticky note"]) { return :notes }
  if has_any(words, [
    "n’t know.", "n’t know this", "know nothing", "n’t tell you", "n’t say", "No idea", "ever saw",
    "never seen",
  ]) {
    return :nothing
  }

  :memory
}

fn has_any(words: Str, cues: [Str]) -> Bool { cues.any(cue => words.contains(cue)) }

test "every answer is labeled as what it sounds like" {
  (witness, is_repeat) = (each(Witness.all), each(false, true))
  for fact in Fact.all {
    given = reply(witness, fact, is_repeat)
    expect (given.words, given.source) == (given.words, sounds_like(given.words))
  }
}

test "nobody knows a fact without being able to say how" {
  (witness, fact) = (each(Witness.all), each(Fact.all))
  expect not personally_knows(witness, fact) or personally_knows(witness, basis_of(fact) else fact)
}
