// Lists of moves that several tests share. Wherever a test speaks of a line, it counts from 1, as
// the page does.
import ./hearing { Move }

// The record's own position for a line, which counts from 0.
pub fn at_line(number: Int) -> Int { number - 1 }

// A script, stopped just before it first makes a move.
pub fn short_of(script: [Move], move: Move) -> List<Move> {
  script[..(script.find(move) else panic("the script never makes that move"))].list()
}

// Each foundation is complete, and stops before the offer.

// Ms. Tavares says how she knows the letter at line 8, what it is at 10, who wrote it at 12, how it
// was delivered at 14 and when at 16.
pub const letter_foundation: List<Move> = [
  :call(:tavares), :mark(:letter), :show_opponent(:letter), :show_witness(:letter),
  :ask(:letter_how_known), :ask(:letter_what), :ask(:letter_who), :ask(:letter_how_sent),
  :ask(:letter_when),
]

// Mr. Osei reads the date from a card, at line 14.
pub const photo_foundation: List<Move> = [
  :call(:osei), :mark(:photograph), :show_opponent(:photograph), :show_witness(:photograph),
  :ask(:room_how_known), :ask(:photo_what), :ask(:photo_who), :ask(:photo_when),
  :ask(:photo_compare),
]

// Ms. Halloran reads from a note when the receipt was made, at line 14.
pub const receipt_foundation: List<Move> = [
  :call(:halloran), :mark(:receipt), :show_opponent(:receipt), :show_witness(:receipt),
  :ask(:sale_how_known), :ask(:receipt_what), :ask(:receipt_who), :ask(:receipt_when),
  :ask(:books_how_known), :ask(:routine_what),
]

pub const note_foundation: List<Move> = [
  :call(:tavares), :mark(:note), :show_opponent(:note), :show_witness(:note),
  :ask(:note_how_known), :ask(:note_what), :ask(:note_how_sent), :ask(:note_when),
  :call(:dudek), :show_witness(:note), :ask(:hand_how_known), :ask(:note_who),
]

// These go further, with no cross-examination.

// The letter is admitted at line 18.
pub const letter_admitted: List<Move> = letter_foundation + [:offer(:letter)]

// Once the letter is marked, this has a second witness say how he knows it, and who wrote it.
pub const osei_on_letter: List<Move> = [
  :call(:osei), :show_witness(:letter), :ask(:letter_how_known), :ask(:letter_who),
]

// Mr. Osei's answers are at lines 21 and 23, and the letter hasn't been offered.
pub const letter_corroborated: List<Move> = letter_foundation + osei_on_letter

// Each reading is given again from memory before its exhibit is offered.
pub const all_admitted: List<Move> = letter_admitted
  + photo_foundation
  + [:ask(:photo_when), :offer(:photograph)]
  + receipt_foundation
  + [:ask(:receipt_when), :offer(:receipt)]
  + note_foundation
  + [:offer(:note)]

// The receipt gets in on Ms. Tavares’s word, at line 8, for when it was made. Ms. Halloran reads
// her note before that is struck, so the receipt is never set aside.
pub const receipt_leaning_on_notes: List<Move> = [
  Move.call(:tavares), :mark(:receipt), :show_witness(:receipt), :ask(:sale_how_known),
  :ask(:receipt_when),
]
  + receipt_foundation.filter(it => it != :ask(:receipt_when))
  + [:offer(:receipt), :ask(:receipt_when), :strike(at_line(8))]

// The receipt gets in on Ms. Tavares’s word, which is struck. Ms. Halloran then reads her note.
pub const receipt_restored_by_notes: List<Move> = [
  :call(:tavares), :mark(:receipt), :show_opponent(:receipt), :show_witness(:receipt),
  :ask(:sale_how_known), :ask(:receipt_what), :ask(:receipt_who), :ask(:receipt_when),
  :call(:halloran), :show_witness(:receipt), :ask(:books_how_known), :ask(:routine_what),
  :offer(:receipt), :strike(at_line(14)), :ask(:sale_how_known), :ask(:receipt_when),
]

// These have cross-examination. Its announcement is line 1, so each answer comes a line later.

// The letter is admitted at line 19, and Ms. Tavares has yet to be passed.
pub const letter_before_cross: List<Move> = [Move.allow_cross] + letter_admitted

// She has been passed, and Mr. Pruitt's first question is waiting at line 21.
pub const letter_challenged: List<Move> = letter_before_cross + [:pass]

// She concedes at line 23, and his other two questions are stopped. He sits down at line 29.
pub const letter_crossed: List<Move> =
  letter_challenged + [:object(:leading), :object(:secondhand), :object(:beyond_direct)]

// She says again how it was delivered at line 31, and explains at line 35.
pub const letter_explained: List<Move> =
  letter_crossed + [:ask(:letter_how_sent), :ask(:office_by_lease), :ask(:office_reason)]

// Its delivery is struck from line 15 before she is passed, so that all three questions are beyond
// the direct. Two have been stopped, and the last is waiting.
pub const letter_nearly_sidestepped: List<Move> = letter_before_cross
  + [:strike(at_line(15)), :pass, :object(:beyond_direct), :object(:beyond_direct)]

// The last is stopped too, and he sits down at line 29.
pub const letter_sidestepped: List<Move> = letter_nearly_sidestepped + [:object(:beyond_direct)]
