import widgets/dialog
import widgets/toasts
import widgets/tooltips
import ./session
import ./views/debrief { Debrief }
import ./views/hint
import ./views/reference { ReferenceSheet }
import ./views/room { Room }
import ./views/top_bar { TopBar }
import ./views/welcome { Welcome }

// No handler strikes an answer or erases the record without a yes.
claim before session.play_on(_, move) {
  if move is :strike(_) { dialog.confirm returned true }
}

claim before session.start_over(_) { dialog.confirm returned true }

// No button makes a move, or begins a hearing, on the second half of a double click.
claim before session.save_step(_) {
  any session.is_fresh(click) returned true { click.click_count <= 1 }
}

// No handler saves the hearing without first looking for another tab's save.
claim before session.save(_) { session.catch_up called }

// Nothing else can write over a hearing. `save_step` only adds to it, and the last two save
// choices.
claim never uses Storage.set except [
  session.start_over,
  session.save_step,
  session.turn_to,
  hint.choose,
]

view Page() {
  if session.has_begun {
    <TopBar/>
    if session.is_over { <Debrief/> } else { <Room/> }
  } else {
    <Welcome obstacle={session.obstacle}/>
  }
  <ReferenceSheet/>
  <dialog.ConfirmDialog/>
  <toasts.ToastList/>
  <tooltips.Tooltips/>
}
