// Keeps this tab's hearing in step with the save, which all tabs share. Only the moves are saved,
// and the record is made by playing them again, so nothing that's in storage can put a forged
// answer or ruling on it.
//
// Whose hearing wins:
// 1. What another tab has saved wins, even over moves that this one couldn't save (`catch_up`).
// 2. A choice is called off if that has changed what the lawyer saw as they chose (`still_holds`).
// 3. Otherwise this tab's hearing is saved, along with any moves that had failed to be (`write`).
import storage
import widgets/toasts
import ./court/hearing { replay }
import ./court/record { Entry }
import ./saves { Progress, Step, fresh_start, read_save }

const hearing_key = "hearing"

// The save's text when this tab last read or wrote it. Any other text is another tab's doing.
pub var known_text = read_text()

// This tab's hearing, which is ahead of `known_text` if a save has failed.
pub var progress = progress_in(@known_text)

pub live moves = @progress.moves
pub live entries = replay(@moves).record

// The slot writes the save, and tells the lawyer if that fails. It's never read, because it stops
// following other tabs once a save has failed.
live slot = storage.slot(hearing_key, fresh_start, from_text: accept_any_save)
live other_tabs = storage.watch(hearing_key, on.outside_change: catch_up())

fn catch_up() {
  latest = read_text()
  if latest == @known_text { return }
  has_unsaved = @progress != progress_in(@known_text)
  @known_text = latest

  // No tab removes the save. Storage was cleared, perhaps to make room for these very moves.
  if has_unsaved and latest is none { return }
  @progress = progress_in(latest)

  // The lawyer is likely to be in the other tab, so this waits for them.
  if has_unsaved {
    warn_of_change("what this tab couldn’t save was dropped", duration: 0s)
  }
}

// What the lawyer had before them as they made a choice.
pub type Seen = first_screen(save_text: Text?) | hearing(record: [Entry])

// Storage is read again here, because this tab may not have heard of another's save.
pub fn still_holds(seen: Seen, refusal: Str) -> Bool {
  catch_up()
  holds = match seen {
    // Beginning joins any hearing that can be reopened. It replaces another save only if that's the
    // one that the first screen gave notice of.
    :first_screen(save_text) => @progress.obstacle is none or @known_text == save_text
    // A save that can't be reopened has an empty record too, but hasn't begun.
    :hearing(record) => @progress.has_begun and @entries == record
  }

  if not holds { warn_of_change(refusal) }
  holds
}

pub fn add_step(step: Step) {
  var next = copy @progress
  next.add(step)
  write(next)
}

pub fn erase() { write(fresh_start) }

fn write(next: Progress) {
  @slot.set(next)
  (@progress, @known_text) = (next, read_text())
}

fn read_text() -> Text? { Storage.get(:local, hearing_key) }

fn progress_in(text: Str?) -> Progress { read_save(text else return fresh_start) }

// Before a slot writes over text that it can't read, it copies that text to another key. A save
// that can't be reopened is meant to be replaced, as the first screen says, so this never returns
// none.
fn accept_any_save(text: Str) -> Progress? { read_save(text) }

fn warn_of_change(outcome: Str, duration: Duration = 5s) {
  toasts.show(
    "The record changed in another tab, so {outcome}.",
    kind: :warning,
    duration: duration,
  )
}
