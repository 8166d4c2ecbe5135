// The hearing in progress. Only the moves are saved, and the record is made by playing them again,
// so nothing that's in storage can put a forged answer or ruling on it.
import storage
import widgets/toasts
import ./case/questions { Subject }
import ./court/cross { pending_challenge }
import ./court/hearing { Move, is_possible, replay }
import ./court/record { Entry, has_rested, marked_exhibits, on_stand }
import ./saves { Progress, Step, fresh_start, read_save }
import ./words/bench { holdup_in }

const first_subject = Subject.exhibit(:letter)

live progress = storage.slot("hearing", fresh_start, from_text: read_slot)
live chosen = storage.slot("subject", first_subject)
live moves = @progress.value.moves

pub live has_begun = @progress.value.has_begun
pub live obstacle = @progress.value.obstacle
pub live subject = @chosen.value
pub live entries = replay(@moves).record
pub live is_over = has_rested(@entries)
pub live witness = on_stand(@entries)
pub live challenge = pending_challenge(@entries)
pub live holdup = holdup_in(@entries)
pub live marked = marked_exhibits(@entries)

// The first line that the latest move added.
pub live latest_start = replay(@moves[..max(@moves.size - 1, 0)]).record.size

// Given none, the slot would keep its last value, and this tab's next move would replace the save.
fn read_slot(text: Str) -> Progress? { read_save(text) }

// A save that can't be reopened is replaced only once the first screen has said so.
pub fn begin(wants_cross: Bool) {
  was_warned = @obstacle is not none
  @progress.read_again()
  if @obstacle is not none and not was_warned { return warn_of_change("nothing was replaced") }
  save_step(:begin(wants_cross))
}

pub fn start_over(seen: [Entry]) {
  if not check_unchanged(seen, "nothing was erased") { return }
  @progress.set(fresh_start)
  turn_to(first_subject)
}

pub fn turn_to(next: Subject) { @chosen.set(next) }

pub fn play(move: Move) { play_on(copy @entries, move) }

pub fn play_on(seen: [Entry], move: Move) {
  refusal = if move is :strike(_) { "nothing was struck" } else { "that step wasn’t taken" }
  if not check_unchanged(seen, refusal) { return }
  if not is_possible(@entries, move) { return explain_refusal(move) }
  save_step(:play(move))

  // On a small screen, the response may be out of sight.
  Window.scroll_into_view("exchange")
}

// On a small screen, the notice beside "Pass the witness" may be out of sight.
fn explain_refusal(move: Move) {
  is_leaving = move == :rest or (move is :call(called) and @witness != called)
  if is_leaving and @holdup is some(reason) { toasts.show(reason) }
}

// The step is added to whatever is in storage by now, which another tab may have saved.
fn save_step(step: Step) { @progress.change(it => it.add(step)) }

// A choice holds only for the record that the lawyer saw as they made it. Storage is read again
// because this tab may not have heard of another's save. One that can't be reopened has no entries,
// but doesn't count as begun.
fn check_unchanged(seen: [Entry], refusal: Str) -> Bool {
  @progress.read_again()
  if @has_begun and @entries == seen { return true }
  warn_of_change(refusal)
  false
}

fn warn_of_change(refusal: Str) {
  toasts.show("The record changed in another tab, so {refusal}.", kind: :warning)
}
