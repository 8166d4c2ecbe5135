// What Ms. Tavares claims, and the evidence that each claim needs.
import ./exhibits { Exhibit, required_facts }
import ./facts { Fact, is_required }

// Any one of a claim's exhibits will do. Its testimony, if it has any, is needed as well.
pub table Claim | statement: Str                             | exhibits: List<Exhibit> | testimony: Fact? {
  damp          | "The bedroom ceiling leaked and grew mold" | [:photograph]           | none
  asked         | "She asked in writing for a repair"        | [:letter]               | none
  knew          | "The landlord knew about the leak"         | [:letter, :note]        | none
  refused       | "He refused to fix it, and never has"      | [:note]                 | :unrepaired
  cost          | "The leak cost her $486 for a new bed"     | [:receipt]              | :ruined_bed
}

claim every fact: Fact {
  is_required(fact)
    == (Exhibit.all.any(it => required_facts(it).has(fact))
      or Claim.all.any(it => it.testimony == fact))
}
