// The hearing in progress. Only the moves are saved, and the record is made by playing them again,
// so nothing that's in storage can put a forged answer or ruling on it.
import json { Json }
import storage
import ./court/hearing { Move, is_possible, replay }
import ./court/record { marked_exhibits, on_stand }

data Progress { has_begun: Bool = false, moves: List<Move> = [] }
Progress is Json

live progress = storage.slot("hearing", Progress {})
live moves = @progress.value.moves

pub live has_begun = @progress.value.has_begun
pub live entries = replay(@moves).record
pub live witness = on_stand(@entries)
pub live marked = marked_exhibits(@entries)

// The first line that the latest move added.
pub live latest_start = replay(@moves[..max(@moves.size - 1, 0)]).record.size

pub fn begin() { @progress.change(it => it.has_begun = true) }

pub fn play(move: Move) {
  if is_possible(@entries, move) { @progress.change(it => it.moves.push(move)) }
}
