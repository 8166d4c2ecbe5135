import ./facts { basis_of }

test "every fact is known to someone who can say how they know it" {
  fact = each(Fact.all)
  basis = basis_of(fact) else fact
  expect Witness.all.any(who => personally_knows(who, fact) and personally_knows(who, basis))
}

test "Mr. Osei reads the date from a card, and remembers it when asked again" {
  expect reply(:osei, :photo_date, false).source == :notes
  expect reply(:osei, :photo_date, true).source == :memory
}
