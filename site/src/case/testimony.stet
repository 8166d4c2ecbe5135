// What each witness knows, and what they say when they are asked.
import ./facts { Fact }
import ./sources { Source }
import ./witnesses { Witness }

// The truth of the story: who saw, heard or did what. The answers below are held to it.
pub table personally_knows(witness: Witness, fact: Fact) -> Bool {
  :tavares or :osei           | :saw_letter or :letter_identity or :letter_author => true
  :tavares                    | :letter_delivery or :letter_date  => true
  :tavares or :osei or :dudek | :knows_room or :photo_subject     => true
  :osei                       | :photo_maker or :photo_date       => true
  :tavares or :osei           | :photo_accuracy or :unrepaired or :ruined_bed => true
  :tavares or :halloran       | :saw_sale or :receipt_identity    => true
  :tavares or :halloran       | :receipt_maker or :receipt_timing => true
  :halloran                   | :knows_books or :receipt_routine  => true
  :tavares or :osei           | :saw_note or :note_identity or :note_delivery => true
  :tavares                    | :note_date                        => true
  :dudek                      | :knows_hand or :note_author       => true
  :tavares                    | :why_the_office or :despite_work  => true
  :osei                       | :flash_effect                     => true
  :dudek                      | :despite_absence                  => true
  _                           | _                                 => false
}

pub data Reply { source: Source, words: Text }

// A witness who read an answer from notes manages without them when asked again.
pub fn reply(witness: Witness, fact: Fact, is_repeat: Bool) -> Reply {
  claim result.source.is_firsthand() == personally_knows(witness, fact)
  claim if is_repeat { result.source != :notes }

  (source, words) = match witness {
    :tavares => tavares_says(fact)
    :osei => osei_says(fact, is_repeat)
    :halloran => halloran_says(fact, is_repeat)
    :dudek => dudek_says(fact)
  }

  Reply { source, words }
}

table tavares_says(fact: Fact) -> (Source, Str) {
  :saw_letter       => (:memory, "It was written at my kitchen table, and I made this copy before I sealed the envelope.")
  :letter_identity  => (:memory, "It’s a letter to my landlord, Mr. Crane, asking him to fix the bedroom ceiling.")
  :letter_author    => (:memory, "I did. That’s my signature. This is the polite draft.")
  :letter_delivery  => (:memory, "I carried it to the rental office and put it in the receptionist’s hand.")
  :letter_date      => (:memory, "October 12, on my lunch break.")
  :knows_room       => (:memory, "It’s my bedroom. I’ve slept there for four years, lately with a bucket.")
  :photo_subject    => (:memory, "My bedroom ceiling. That’s the stain, and the black part is mold.")
  :photo_maker      => (:hearsay, "I was at work. Walter, from across the hall, told me that he took it.")
  :photo_date       => (:guess, "I wasn’t there. Some time in early October, I suppose?")
  :photo_accuracy   => (:memory, "That is exactly how it looked. All that’s missing is the smell.")
  :saw_sale         => (:memory, "I was the customer. I was standing at the register with my debit card.")
  :receipt_identity => (:memory, "It’s my receipt for a mattress and bedding. $486.00.")
  :receipt_maker    => (:memory, "Ms. Halloran. I watched her ring it up.")
  :receipt_timing   => (:memory, "As I paid. It was still warm when she gave it to me.")
  :knows_books      => (:guess, "I only shop there. I imagine that they keep it all on a computer.")
  :saw_note         => (:memory, "I’m the one who found it, and it has been in my kitchen drawer ever since.")
  :note_identity    => (:memory, "It’s the only answer that my letter ever got.")
  :note_delivery    => (:memory, "It was taped to my front door, where the whole floor could read it.")
  :note_date        => (:memory, "October 19. It wasn’t there when I left for work, and it was when I came home.")
  :knows_hand       => (:hearsay, "I’ve never seen him write, but everyone in the building says that Mr. Crane uses green ink.")
  :unrepaired       => (:memory, "Nobody has come and nothing has been done. I emptied the bucket this morning.")
  :ruined_bed       => (:memory, "The leak soaked my mattress and bedding until they grew mold. I had to replace it all.")
  :why_the_office   => (:memory, "My lease names the office as the place for notices. I watched the receptionist put it in Mr. Crane’s tray.")
  :despite_work     => (:memory, "I sleep under that ceiling. Every night it’s the same crack and the same stain, and the bucket is fuller.")
  else              => (:nothing, "I’m sorry, I don’t know.")
}

table osei_says(fact: Fact, is_repeat: Bool) -> (Source, Str) {
  :saw_letter      | _     => (:memory, "I sat across the table while it was written. I was in charge of spelling.")
  :letter_identity | _     => (:memory, "That is Noemi’s letter to the landlord about her ceiling.")
  :letter_author   | _     => (:memory, "Noemi Tavares. I watched her sign it.")
  :letter_delivery | _     => (:hearsay, "She told me afterward that she took it to the office herself.")
  :letter_date     | _     => (:guess, "The same day, I should think. She isn’t one to dawdle.")
  :knows_room      | _     => (:memory, "I keep her spare key and feed the cat, who lives in that bedroom. I’m in there every week.")
  :photo_subject   | _     => (:memory, "The bedroom ceiling in 3B, with a water stain the size of a bus tire.")
  :photo_maker     | _     => (:memory, "I did, with my own camera, standing on a chair.")
  :photo_date      | false => (:notes, "One moment, I have it on a card. Here we are: ‘October 9.’")
  :photo_date      | true  => (:memory, "I don’t need the card. It was October 9, my granddaughter’s birthday. That’s why I had the camera out.")
  :photo_accuracy  | _     => (:memory, "It is just what I saw. I wouldn’t know how to touch one up.")
  :saw_sale        | _     => (:hearsay, "I didn’t go along, but Noemi told me all about it.")
  :knows_books     | _     => (:nothing, "I know nothing about their records. I bought a lamp there once.")
  :saw_note        | _     => (:memory, "I saw it on her door when I came up the stairs. I’m afraid I read it.")
  :note_identity   | _     => (:memory, "That is the note that was left for Noemi about the ceiling.")
  :note_delivery   | _     => (:memory, "It was taped to the door of 3B, at eye level.")
  :note_date       | _     => (:guess, "Oh, it might have been the middle of the month. Or the end.")
  :knows_hand      | _     => (:guess, "I don’t know the writing, but it certainly looks like a landlord’s.")
  :unrepaired      | _     => (:memory, "Not a thing has been done. I was in there yesterday, and it dripped on me.")
  :ruined_bed      | _     => (:memory, "The mattress and bedding were soaked through from the leak. I helped carry them to the curb.")
  :flash_effect    | _     => (:memory, "It lit the corner, and that’s all. I held the picture up to the ceiling before I got off the chair, and they matched.")
  _                | _     => (:nothing, "That I couldn’t tell you.")
}

table halloran_says(fact: Fact, is_repeat: Bool) -> (Source, Str) {
  :saw_letter or :saw_note | _     => (:nothing, "I’ve never seen this before in my life.")
  :knows_room              | _     => (:hearsay, "I’ve never been there, but she told me at the register that it’s like sleeping in a cave.")
  :saw_sale                | _     => (:memory, "I was on the register that day, and I served Ms. Tavares myself.")
  :receipt_identity        | _     => (:memory, "That’s one of ours: a mattress and bedding, $486.00 with tax.")
  :receipt_maker           | _     => (:memory, "I did. Those are my initials, next to ‘Clerk.’")
  :receipt_timing          | false => (:notes, "I put that on a sticky note. Let me see: ‘Printed at time of sale.’")
  :receipt_timing          | true  => (:memory, "I remember it well enough. It printed as her card went through, and I tore it off for her.")
  :knows_books             | _     => (:memory, "I own the store, and I’ve kept its records myself for nineteen years.")
  :receipt_routine         | _     => (:memory, "We make one for every sale, and keep a copy for seven years. No exceptions.")
  :knows_hand              | _     => (:nothing, "I don’t know this writing at all.")
  _                        | _     => (:nothing, "I wouldn’t know. I sell mattresses.")
}

table dudek_says(fact: Fact) -> (Source, Str) {
  :saw_letter      => (:nothing, "Never saw it. That’s after my time.")
  :knows_room      => (:memory, "I was the super. I’ve been in that room a dozen times, and I painted it.")
  :photo_subject   => (:memory, "That’s the bedroom ceiling in 3B. I hung that light.")
  :photo_maker     => (:guess, "Probably Walter. He photographs everything.")
  :photo_date      => (:guess, "After I left, by the look of it. October, maybe.")
  :photo_accuracy  => (:nothing, "Couldn’t say. I never saw it in that state.")
  :saw_note        => (:nothing, "I was gone by then, and I never saw this note until today. Now the writing, that’s another matter.")
  :knows_hand      => (:memory, "I got work orders in this writing every Monday for six years. I stood at the desk and watched them get written.")
  :note_author     => (:memory, "Victor Crane. That’s his writing, his initials and his green pen.")
  :unrepaired      => (:hearsay, "The new super tells me that nobody’s been up on that roof.")
  :ruined_bed      => (:hearsay, "I heard that she had to throw out the bed.")
  :despite_absence => (:memory, "I watched him write three hundred work orders. Nobody else makes an N like a broken ladder.")
  else             => (:nothing, "No idea. You’ve got the wrong guy for that.")
}
