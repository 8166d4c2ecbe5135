// What the views show: the subject in hand, and all that follows from this tab's hearing.
import storage
import ./case/questions { Subject }
import ./court/cross { pending_challenge }
import ./court/hearing { replay }
import ./court/record { has_rested, marked_exhibits, on_stand }
import ./shared_save
import ./words/holdup { holdup_in }

pub const first_subject = Subject.exhibit(:letter)

live chosen = storage.slot("subject", first_subject)
pub live subject = @chosen.value

pub fn turn_to(next: Subject) { @chosen.set(next) }

pub live has_begun = shared_save.progress.has_begun
pub live obstacle = shared_save.progress.obstacle
pub live entries = shared_save.entries
pub live is_over = has_rested(@entries)
pub live witness = on_stand(@entries)
pub live challenge = pending_challenge(@entries)
pub live holdup = holdup_in(@entries)
pub live marked = marked_exhibits(@entries)

// The first line that the latest move added.
pub live latest_start = replay(shared_save.moves[..max(shared_save.moves.size - 1, 0)]).record.size
