import widgets/dialog
import widgets/toasts
import widgets/tooltips
import ./controls
import ./session
import ./shared_save
import ./views/debrief { Debrief }
import ./views/hint
import ./views/reference { ReferenceSheet }
import ./views/room { Room }
import ./views/top_bar { TopBar }
import ./views/welcome { Welcome }

// No handler strikes an answer or erases the record without a yes.
claim before shared_save.add_step(step) {
  if step is :play(:strike(_)) { dialog.confirm returned true }
}

claim before shared_save.erase() { dialog.confirm returned true }

// No button makes a move, or begins a hearing, on the second half of a double click.
claim before shared_save.add_step(_) {
  any controls.is_fresh(click) returned true { click.click_count <= 1 }
}

// No handler saves the hearing without first looking for another tab's save, and being told that
// its choice still holds.
claim before shared_save.write(_) {
  shared_save.catch_up called and shared_save.still_holds returned true
}

// Nothing else can write over a hearing. `add_step` only adds to it, and the last two save choices.
claim never uses Storage.set except [
  shared_save.erase,
  shared_save.add_step,
  session.turn_to,
  hint.choose,
]

view Page() {
  if session.has_begun {
    <TopBar/>
    if session.is_over { <Debrief/> } else { <Room/> }
  } else {
    <Welcome obstacle={session.obstacle}/>
  }
  <ReferenceSheet/>
  <dialog.ConfirmDialog/>
  <toasts.ToastList/>
  <tooltips.Tooltips/>
}
