// Notes passed by the supervising attorney.
import json { Json }
import storage
import ../case/exhibits { Exhibit }
import ../court/coach { advise, has_secured_an_exhibit }
import ../court/record { was_admitted }
import ../court/support { is_in_evidence }
import ../session
import ../words/advice

// Unless they say otherwise, a lawyer is walked through one exhibit, with any cross-examination on
// it, and then left to try alone.
type Choice = until_first_exhibit | on | off
Choice is Json

live choice = storage.slot("hints", Choice.until_first_exhibit)

fn choose(is_on: Bool) {
  @choice.set(if is_on { :on } else { :off })
}

pub view Hint() {
  live is_wanted = match @choice.value {
    :until_first_exhibit => not has_secured_an_exhibit(session.entries)
    :on => true
    :off => false
  }

  <div class="help">
    <div aria-live="polite">
      if @is_wanted {
        <Note/>
      } else if @choice.value == :until_first_exhibit and is_holding_first_exhibit() {
        <p class="hint">
          "That’s how it’s done. Pick another exhibit above, and try it without me."
        </p>
      }
    </div>
    <label>
      <input type="checkbox" role="switch" checked={@is_wanted} on.change={choose(checked)}/>
      "Hints from your supervisor"
    </label>
  </div>
}

fn is_holding_first_exhibit() -> Bool {
  session.subject is :exhibit(exhibit)
    and admitted_exhibits() == [exhibit]
    and is_in_evidence(session.entries, exhibit)
}

fn admitted_exhibits() -> List<Exhibit> {
  Exhibit.all.filter(it => was_admitted(session.entries, it))
}

view Note() {
  (subject, move) = advise(session.entries, session.subject) else (session.subject, :rest)

  <p class="hint">
    if subject == session.subject {
      {advice.hint(session.entries, move)}
    } else {
      "That one’s done. "
      <button class="link" on.click={session.turn_to(subject)}>
        if subject is :exhibit(exhibit) {
          "Turn to the {exhibit.name}."
        } else {
          "Turn to the story."
        }
      </button>
    }
  </p>
}
