// Decides which clicks count, and passes those on to the hearing.
import widgets/toasts
import ./court/hearing { Move, is_possible }
import ./court/record { Entry }
import ./session
import ./shared_save

// Whether a click is a press of its own. The second half of a double click would repeat a move, or
// make one on a record or a button that the lawyer hadn't yet seen. A key's press has no count.
pub fn is_fresh(click: PointerEvent) -> Bool { click.click_count < 2 }

pub fn begin(click: PointerEvent, wants_cross: Bool) {
  if not is_fresh(click) { return }
  if shared_save.still_holds(:first_screen(copy shared_save.known_text), "nothing was replaced") {
    shared_save.add_step(:begin(wants_cross))
  }
}

pub fn start_over(seen: [Entry]) {
  if not shared_save.still_holds(:hearing(seen), "nothing was erased") { return }
  shared_save.erase()
  session.turn_to(session.first_subject)
}

pub fn play_on_click(click: PointerEvent, move: Move) {
  if is_fresh(click) { play_if_unchanged(copy session.entries, move) }
}

// `seen` is the record on which the lawyer chose the move, which may have been before a dialog.
pub fn play_if_unchanged(seen: [Entry], move: Move) {
  refusal = if move is :strike(_) { "nothing was struck" } else { "that step wasn’t taken" }
  if not shared_save.still_holds(:hearing(seen), refusal) { return }
  if not is_possible(session.entries, move) { return explain_refusal(move) }
  shared_save.add_step(:play(move))

  // On a small screen, the response may be out of sight.
  Window.scroll_into_view("exchange")
}

// On a small screen, the notice beside "Pass the witness" may be out of sight.
fn explain_refusal(move: Move) {
  is_leaving = move == :rest or (move is :call(called) and session.witness != called)
  if is_leaving and session.holdup is some(reason) { toasts.show(reason) }
}
