// The hearing in progress. Only the moves are saved, and the record is made by playing them again,
// so nothing that's in storage can put a forged answer or ruling on it.
import storage
import widgets/toasts
import ./case/questions { Subject }
import ./court/cross { pending_challenge }
import ./court/hearing { Move, is_possible, replay }
import ./court/record { Entry, has_rested, marked_exhibits, on_stand }
import ./saves { Progress, Step, fresh_start, read_save }
import ./words/holdup { holdup_in }

const hearing_key = "hearing"
const first_subject = Subject.exhibit(:letter)

// What was in storage when this tab last read or wrote it. `progress` is ahead of that if a save
// has failed.
var stored = read_storage()
var progress = progress_in(@stored)

// The slot is only written to, because it stops following other tabs once a save has failed.
live slot = storage.slot(hearing_key, fresh_start, from_text: read_slot)
live other_tabs = storage.watch(hearing_key, on.outside_change: catch_up())
live chosen = storage.slot("subject", first_subject)
live moves = @progress.moves

pub live has_begun = @progress.has_begun
pub live obstacle = @progress.obstacle
pub live subject = @chosen.value
pub live entries = replay(@moves).record
pub live is_over = has_rested(@entries)
pub live witness = on_stand(@entries)
pub live challenge = pending_challenge(@entries)
pub live holdup = holdup_in(@entries)
pub live marked = marked_exhibits(@entries)

// The first line that the latest move added.
pub live latest_start = replay(@moves[..max(@moves.size - 1, 0)]).record.size

fn read_storage() -> Text? { Storage.get(:local, hearing_key) }

fn progress_in(text: Str?) -> Progress { read_save(text else return fresh_start) }

// Given none, the slot would keep a copy of a save that the lawyer has chosen to replace.
fn read_slot(text: Str) -> Progress? { read_save(text) }

// Whether a click is a press of its own. The second half of a double click would repeat a move, or
// make one on a record or a button that the lawyer hadn't yet seen. A key's press has no count.
pub fn is_fresh(click: PointerEvent) -> Bool { click.click_count < 2 }

// A save that can't be reopened is replaced only once the first screen has said so.
pub fn begin(click: PointerEvent, wants_cross: Bool) {
  if not is_fresh(click) { return }
  seen = copy @stored
  catch_up()
  if @obstacle is not none and @stored != seen { return warn_of_change("nothing was replaced") }
  save_step(:begin(wants_cross))
}

pub fn start_over(seen: [Entry]) {
  if not check_unchanged(seen, "nothing was erased") { return }
  save(fresh_start)
  turn_to(first_subject)
}

pub fn turn_to(next: Subject) { @chosen.set(next) }

pub fn play(click: PointerEvent, move: Move) {
  if is_fresh(click) { play_on(copy @entries, move) }
}

pub fn play_on(seen: [Entry], move: Move) {
  refusal = if move is :strike(_) { "nothing was struck" } else { "that step wasn’t taken" }
  if not check_unchanged(seen, refusal) { return }
  if not is_possible(@entries, move) { return explain_refusal(move) }
  save_step(:play(move))

  // On a small screen, the response may be out of sight.
  Window.scroll_into_view("exchange")
}

// On a small screen, the notice beside "Pass the witness" may be out of sight.
fn explain_refusal(move: Move) {
  is_leaving = move == :rest or (move is :call(called) and @witness != called)
  if is_leaving and @holdup is some(reason) { toasts.show(reason) }
}

fn save_step(step: Step) {
  var next = copy @progress
  next.add(step)
  save(next)
}

fn save(next: Progress) {
  @slot.set(next)
  (@progress, @stored) = (next, read_storage())
}

// Whatever another tab has saved wins over the moves that this one couldn't save.
fn catch_up() {
  latest = read_storage()
  if latest == @stored { return }
  has_unsaved = @progress != progress_in(@stored)
  @stored = latest

  // No tab removes the save. Storage was cleared, perhaps to make room for these very moves.
  if has_unsaved and latest is none { return }
  @progress = progress_in(latest)

  // The lawyer is likely to be in the other tab, so this waits for them.
  if has_unsaved {
    warn_of_change("what this tab couldn’t save was dropped", duration: 0s)
  }
}

// A choice holds only for the record that the lawyer saw as they made it. Storage is read again
// because this tab may not have heard of another's save. One that can't be reopened has no entries,
// but doesn't count as begun.
fn check_unchanged(seen: [Entry], refusal: Str) -> Bool {
  catch_up()
  if @has_begun and @entries == seen { return true }
  warn_of_change(refusal)
  false
}

fn warn_of_change(outcome: Str, duration: Duration = 5s) {
  toasts.show(
    "The record changed in another tab, so {outcome}.",
    kind: :warning,
    duration: duration,
  )
}
