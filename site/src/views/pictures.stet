// The drawings of people and exhibits that several screens share.
import ../case/exhibits { Exhibit }
import ../case/witnesses { Witness }
import ../court/record { Entry, marked_exhibits }
import ../court/standing { standing_of }
import ../words/phrasing { number_of }

pub view Portrait(witness: Witness) {
  <span class="portrait"><img src="/people/{witness.name}.svg" alt=""/></span>
}

pub view ExhibitPicture(exhibit: Exhibit) {
  <img class="exhibit" src="/exhibits/{exhibit.name}.svg" alt={description(exhibit)}/>
}

// An exhibit with the sticker and the stamp that it has earned on this record.
pub view StampedExhibit(record: [Entry], exhibit: Exhibit) {
  live standing = standing_of(record, exhibit)

  <div class="stamped {exhibit.name}">
    <ExhibitPicture exhibit={exhibit}/>
    if number_of(marked_exhibits(record), exhibit) is some(number) {
      <span class="sticker">"Exhibit " <b>"{number}"</b></span>
    }
    if @standing is :admitted | :set_aside {
      <span key={@standing} class="stamp {@standing.name}">{@standing.label}</span>
    }
  </div>
}

table description(exhibit: Exhibit) -> Str {
  :letter     => "A typed letter dated October 12: “Dear Mr. Crane, Water comes through my bedroom ceiling whenever it rains, and mold is now growing directly over my bed. Please repair the roof and the ceiling within fourteen days. Sincerely, Noemi Tavares.”"
  :photograph => "A photograph of a cracked, dripping ceiling, with a wide brown stain and patches of black mold."
  :receipt    => "A receipt from Halloran’s Home Goods, dated October 24, for a mattress and bedding. The total is $486.00, paid by N. Tavares. The clerk is JH."
  :note       => "A note handwritten in green ink: “3B. Got your letter about the leak. I am NOT paying for a roof. Move the bed. V.C.”"
}
