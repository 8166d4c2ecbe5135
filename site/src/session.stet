// The hearing in progress. Only the moves are saved, and the record is made by playing them again,
// so nothing that's in storage can put a forged answer or ruling on it.
import json { Json }
import storage
import widgets/toasts
import ./case/questions { Subject }
import ./court/hearing { Move, is_possible, replay }
import ./court/record { Entry, has_rested, marked_exhibits, on_stand }

const first_subject = Subject.exhibit(:letter)

data Progress { has_begun: Bool = false, moves: List<Move> = [] }
Progress is Json

live progress = storage.slot("hearing", Progress {})
live chosen = storage.slot("subject", first_subject)
live moves = @progress.value.moves

pub live has_begun = @progress.value.has_begun
pub live subject = @chosen.value
pub live entries = replay(@moves).record
pub live is_over = has_rested(@entries)
pub live witness = on_stand(@entries)
pub live marked = marked_exhibits(@entries)

// The first line that the latest move added.
pub live latest_start = replay(@moves[..max(@moves.size - 1, 0)]).record.size

pub fn begin() { @progress.change(it => it.has_begun = true) }

pub fn start_over(seen: [Entry]) {
  if not check_unchanged(seen, "nothing was erased") { return }
  @progress.set(Progress {})
  turn_to(first_subject)
}

pub fn turn_to(next: Subject) { @chosen.set(next) }

pub fn play(move: Move) { play_on(copy @entries, move) }

pub fn play_on(seen: [Entry], move: Move) {
  refusal = if move is :strike(_) { "nothing was struck" } else { "that step wasn’t taken" }
  if not check_unchanged(seen, refusal) { return }
  if not is_possible(@entries, move) { return }
  @progress.change(it => it.moves.push(move))

  // On a small screen, the response may be out of sight.
  Window.scroll_into_view("exchange")
}

// A choice holds only for the record that the lawyer saw as they made it. Storage is read again
// because this tab may not have heard of another's save.
fn check_unchanged(seen: [Entry], refusal: Str) -> Bool {
  @progress.read_again()
  if @entries == seen { return true }
  toasts.show("The record changed in another tab, so {refusal}.", kind: :warning)
  false
}
