// The lawyer's part in cross-examination: passing the witness, and meeting each question.
import ../case/challenges { Challenge, Ground }
import ../case/witnesses { Witness }
import ../controls
import ../court/hearing { is_possible }
import ../session

pub view PassBar(witness: Witness) {
  live can_pass = is_possible(session.entries, :pass)

  <div class="pass" class.due={session.holdup is not none}>
    <p role="status">
      {session.holdup else "Mr. Pruitt has nothing to ask {witness.title} for now."}
    </p>
    <button
      class.brass={@can_pass}
      disabled={not @can_pass}
      on.click={controls.play_on_click(event, :pass)}
    >
      "Pass the witness"
    </button>
  </div>
}

pub view ObjectionPanel(challenge: Challenge) {
  <div class="floor" role="group" aria-label="Mr. Pruitt’s question" tabindex="-1" autofocus>
    <p class="asked"><span class="eyebrow">"Mr. Pruitt asks "</span><q>{challenge.words}</q></p>
    <p class="muted">"Let it go or make one objection, before you do anything else."</p>
    <div class="choices">
      <button class="primary" on.click={controls.play_on_click(event, :let_go)}>"Let it go"</button>
      <div class="grounds" role="group" aria-label="Objections">
        <span class="eyebrow">"Or object"</span>
        for ground in Ground.all {
          <button on.click={controls.play_on_click(event, :object(ground))}>{ground.label}</button>
        }
      </div>
    </div>
  </div>
}
