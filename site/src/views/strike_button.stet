// Lets the lawyer have one of their own witness's answers struck, after seeing what it will cost,
// and have it back.
import icons { Icon }
import widgets/dialog
import ../controls
import ../session
import ../words/costs { strike_warning }
import ../words/prose { line_number }

action move_to_strike(line: Int) {
  skip if running

  seen = copy session.entries
  question = "Strike the answer at line {line_number(line)}?"
  warning = strike_warning(seen, line)
  if not await dialog.confirm(
    question,
    detail: warning,
    accept: "Move to strike",
    is_destructive: true,
  ) {
    return
  }

  controls.play_if_unchanged(seen, :strike(line))
}

pub view StrikeButton(line: Int) {
  <button
    class="plain"
    aria-label="Strike line {line_number(line)}"
    disabled={session.challenge is not none}
    on.click={if controls.is_fresh(event) { move_to_strike(line) }}
  >
    <Icon name={icons.strikethrough}/>
    "Strike"
  </button>
}

pub view ReinstateButton(line: Int) {
  <button
    class="plain reinstate"
    aria-label="Reinstate line {line_number(line)}"
    disabled={session.challenge is not none}
    on.click={controls.play_on_click(event, :reinstate(line))}
  >
    <Icon name={icons.undo_2}/>
    "Reinstate"
  </button>
}
