// Lets the lawyer have one of their own witness's answers struck, after seeing what it will cost.
import icons { Icon }
import widgets/dialog
import widgets/toasts
import ../session
import ../words/bench { consequences }
import ../words/prose { line_number }

action move_to_strike(line: Int) {
  skip if running

  seen = copy session.entries
  question = "Strike the answer at line {line_number(line)}?"
  cost = consequences(seen, line)
  if not await dialog.confirm(
    question,
    detail: cost,
    accept: "Move to strike",
    is_destructive: true,
  ) {
    return
  }

  if session.entries == seen {
    session.play(:strike(line))
  } else {
    toasts.show("The record changed in another tab, so nothing was struck.", kind: :warning)
  }
}

pub view StrikeButton(line: Int) {
  <button
    class="plain"
    aria-label="Strike line {line_number(line)}"
    on.click={move_to_strike(line)}
  >
    <Icon name={icons.strikethrough}/>
    "Strike"
  </button>
}
