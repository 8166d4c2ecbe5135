import widgets/dialog
import ../case/claims { Claim }
import ../controls
import ../court/findings { supported_claims }
import ../session
import ./reference { look_up }

action start_over() {
  skip if running

  seen = copy session.entries
  detail = "The record of this hearing will be erased."
  if await dialog.confirm(
    "Start over?",
    detail: detail,
    accept: "Erase the record",
    is_destructive: true,
  ) {
    controls.start_over(seen)
  }
}

pub view TopBar() {
  live supported = supported_claims(session.entries)

  <header>
    <h1 tabindex="-1" autofocus={not session.is_over}>
      "Getting the Exhibit Admitted" <small>"Tavares v. Crane"</small>
    </h1>
    <Tally supported={@supported}/>
    <nav aria-label="Hearing">
      <button class="ghost" on.click={look_up(:case_file)}>"Case file"</button>
      <button class="ghost" on.click={look_up(:rules(none))}>"Rules"</button>
      <button class="ghost" on.click={start_over()}>"Start over"</button>
      if not session.is_over {
        <button
          class={
            if @supported == Claim.all and session.holdup is none {
              "brass"
            } else {
              "ghost outlined"
            }
          }
          aria-disabled={session.holdup is not none}
          on.click={controls.play_on_click(event, :rest)}
        >
          "Rest your case"
        </button>
      }
    </nav>
  </header>
}

view Tally(supported: [Claim]) {
  <p class="tally">
    for pleaded in Claim.all {
      is_won = supported.has(pleaded)
      <span
        class="pip"
        class.won={is_won}
        role="img"
        tabindex="0"
        aria-label="{pleaded.statement}: {if is_won { "supported" } else { "not supported" }}"
        data-tip={pleaded.statement}
      ></span>
    }
    <span class="count">"{supported.size} of {Claim.all.size} claims"</span>
  </p>
}
