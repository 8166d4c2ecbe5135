// The people who can be called. What they know is in testimony.stet, which no ruling may read.
import json { Json }

pub table Witness | title: Str     | full_name: Str  | role: Str {
  tavares         | "Ms. Tavares"  | "Noemi Tavares" | "Tenant"
  osei            | "Mr. Osei"     | "Walter Osei"   | "Neighbor"
  halloran        | "Ms. Halloran" | "June Halloran" | "Store owner"
  dudek           | "Mr. Dudek"    | "Ray Dudek"     | "Former super"
}

pub Witness is Json

pub table interview_notes(witness: Witness) -> Str {
  :tavares  => "Your client, in 3B. She wrote the letter, bought the bed and found the note. She was at work when the photograph was taken, and has never met Mr. Crane."
  :osei     => "Lives across the hall and keeps her spare key. A retired bus driver who notices everything, owns a good camera and writes things on index cards."
  :halloran => "Owns Halloran’s Home Goods, where she works the register and does the books. She has never been to the apartment."
  :dudek    => "Ran the building for six years, on Mr. Crane’s handwritten orders. He was let go in September, before any of this was put on paper."
}
