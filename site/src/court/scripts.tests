// Examinations that several tests share. Each lays a whole foundation, and stops before the offer.
import ./hearing { Move }

pub const letter_foundation: List<Move> = [
  :call(:tavares), :mark(:letter), :show_opponent(:letter), :show_witness(:letter),
  :ask(:letter_how_known), :ask(:letter_what), :ask(:letter_who), :ask(:letter_how_sent),
  :ask(:letter_when),
]

// Mr. Osei reads the date from a card.
pub const photo_foundation: List<Move> = [
  :call(:osei), :mark(:photograph), :show_opponent(:photograph), :show_witness(:photograph),
  :ask(:room_how_known), :ask(:photo_what), :ask(:photo_who), :ask(:photo_when),
  :ask(:photo_compare),
]

// Ms. Halloran reads from a note when the receipt was made.
pub const receipt_foundation: List<Move> = [
  :call(:halloran), :mark(:receipt), :show_opponent(:receipt), :show_witness(:receipt),
  :ask(:sale_how_known), :ask(:receipt_what), :ask(:receipt_who), :ask(:receipt_when),
  :ask(:books_how_known), :ask(:routine_what),
]

pub const note_foundation: List<Move> = [
  :call(:tavares), :mark(:note), :show_opponent(:note), :show_witness(:note),
  :ask(:note_how_known), :ask(:note_what), :ask(:note_how_sent), :ask(:note_when),
  :call(:dudek), :show_witness(:note), :ask(:hand_how_known), :ask(:note_who),
]

// This one does make the offers, once each reading has been given again from memory.
pub const all_admitted: List<Move> = letter_foundation
  + [:offer(:letter)]
  + photo_foundation
  + [:ask(:photo_when), :offer(:photograph)]
  + receipt_foundation
  + [:ask(:receipt_when), :offer(:receipt)]
  + note_foundation
  + [:offer(:note)]

// The receipt gets in on Ms. Tavares’s word, which is struck. Ms. Halloran then reads her note.
pub const receipt_restored_by_notes: List<Move> = [
  :call(:tavares), :mark(:receipt), :show_opponent(:receipt), :show_witness(:receipt),
  :ask(:sale_how_known), :ask(:receipt_what), :ask(:receipt_who), :ask(:receipt_when),
  :call(:halloran), :show_witness(:receipt), :ask(:books_how_known), :ask(:routine_what),
  :offer(:receipt), :strike(13), :ask(:sale_how_known), :ask(:receipt_when),
]

// The letter is admitted at line 19, and Ms. Tavares concedes at line 23. Mr. Pruitt sits down at
// line 29.
pub const letter_crossed: List<Move> = [Move.allow_cross]
  + letter_foundation
  + [:offer(:letter), :pass, :object(:leading), :object(:secondhand), :object(:beyond_direct)]

// She says again how it was delivered at line 31, and explains at line 35.
pub const letter_explained: List<Move> =
  letter_crossed + [:ask(:letter_how_sent), :ask(:office_by_lease), :ask(:office_reason)]

// The letter is admitted and its delivery is struck from line 15, so that all three questions are
// beyond the direct. Mr. Pruitt sits down at line 29.
pub const letter_sidestepped: List<Move> = [Move.allow_cross]
  + letter_foundation
  + [:offer(:letter), :strike(14), :pass]
  + [:object(:beyond_direct), :object(:beyond_direct), :object(:beyond_direct)]
