import ../case/witnesses { Witness }
import ../controls
import ../court/hearing { is_possible }
import ../session
import ./pictures { Portrait }

pub view WitnessRow() {
  <div class="witnesses" role="group" aria-label="Witnesses">
    for witness in Witness.all {
      is_on_stand = session.witness == witness
      <button
        aria-label="Call {witness.title}"
        aria-pressed={is_on_stand}
        aria-disabled={not is_on_stand and not is_possible(session.entries, :call(witness))}
        on.click={controls.play_on_click(event, :call(witness))}
      >
        <Portrait witness={witness}/>
        <span>
          {witness.title}
          <small>
            if is_on_stand { "On the stand" } else { {witness.role} }
          </small>
        </span>
      </button>
    }
  </div>
}
