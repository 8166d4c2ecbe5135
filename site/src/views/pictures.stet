// The drawings of people and exhibits that several screens share.
import ../case/exhibits { Exhibit }
import ../case/witnesses { Witness }

pub view Portrait(witness: Witness) {
  <span class="portrait"><img src="/people/{witness.name}.svg" alt=""/></span>
}

pub view ExhibitPicture(exhibit: Exhibit) {
  <img class="exhibit" src="/exhibits/{exhibit.name}.svg" alt={description(exhibit)}/>
}

table description(exhibit: Exhibit) -> Str {
  :letter     => "A typed letter dated October 12: “Dear Mr. Crane, Water comes through my bedroom ceiling whenever it rains, and mold is now growing directly over my bed. Please repair the roof and the ceiling within fourteen days. Sincerely, Noemi Tavares.”"
  :photograph => "A photograph of a cracked, dripping ceiling, with a wide brown stain and patches of black mold."
  :receipt    => "A receipt from Halloran’s Home Goods, dated October 24, for a mattress and bedding. The total is $486.00, paid by N. Tavares. The clerk is JH."
  :note       => "A note handwritten in green ink: “3B. Got your letter about the leak. I am NOT paying for a roof. Move the bed. V.C.”"
}
