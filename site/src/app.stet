import widgets/dialog
import widgets/toasts
import widgets/tooltips
import ./session
import ./views/debrief { Debrief }
import ./views/reference { ReferenceSheet }
import ./views/room { Room }
import ./views/top_bar { TopBar }
import ./views/welcome { Welcome }

view Page() {
  if session.has_begun {
    <TopBar/>
    if session.is_over { <Debrief/> } else { <Room/> }
  } else {
    <Welcome on.begin={session.begin()}/>
  }
  <ReferenceSheet/>
  <dialog.ConfirmDialog/>
  <toasts.ToastList/>
  <tooltips.Tooltips/>
}
