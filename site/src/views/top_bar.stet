import widgets/dialog
import ../session
import ./reference { look_up }

action start_over() {
  skip if running

  detail = "The record of this hearing will be erased."
  if await dialog.confirm(
    "Start over?",
    detail: detail,
    accept: "Erase the record",
    is_destructive: true,
  ) {
    session.start_over()
  }
}

pub view TopBar() {
  <header>
    <h1 tabindex="-1" autofocus={not session.is_over}>
      "Getting the Exhibit Admitted" <small>"Tavares v. Crane"</small>
    </h1>
    <nav aria-label="Hearing">
      <button class="ghost" on.click={look_up(:case_file)}>"Case file"</button>
      <button class="ghost" on.click={look_up(:rules(none))}>"Rules"</button>
      <button class="ghost" on.click={start_over()}>"Start over"</button>
      if not session.is_over {
        <button class="brass" on.click={session.play(:rest)}>"Rest your case"</button>
      }
    </nav>
  </header>
}
