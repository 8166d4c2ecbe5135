// Lets the lawyer have one of their own witness's answers struck, after seeing what it will cost,
// and have it back.
import icons { Icon }
import widgets/dialog
import ../court/record { Entry }
import ../court/striking { fallout_of_striking }
import ../session
import ../words/bench { consequences }
import ../words/prose { line_number }

action move_to_strike(line: Int) {
  skip if running

  seen = copy session.entries
  question = "Strike the answer at line {line_number(line)}?"
  cost = cost_of_striking(seen, line)
  if not await dialog.confirm(
    question,
    detail: cost,
    accept: "Move to strike",
    is_destructive: true,
  ) {
    return
  }

  session.play_on(seen, :strike(line))
}

fn cost_of_striking(record: [Entry], line: Int) -> Text {
  effect = consequences(record, line)
  lost = fallout_of_striking(record, line).claims.size
  if lost == 0 {
    effect
  } else {
    "{effect} That would cost you {lost.with_noun("claim", "claims")}."
  }
}

pub view StrikeButton(line: Int) {
  <button
    class="plain"
    aria-label="Strike line {line_number(line)}"
    disabled={session.challenge is not none}
    on.click={if session.is_fresh(event) { move_to_strike(line) }}
  >
    <Icon name={icons.strikethrough}/>
    "Strike"
  </button>
}

pub view ReinstateButton(line: Int) {
  <button
    class="plain reinstate"
    aria-label="Reinstate line {line_number(line)}"
    disabled={session.challenge is not none}
    on.click={session.play(event, :reinstate(line))}
  >
    <Icon name={icons.undo_2}/>
    "Reinstate"
  </button>
}
