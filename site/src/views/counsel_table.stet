// The exhibits, and the things that can be done with the one in hand.
import icons { Icon }
import extra/zoomable { Zoomable }
import widgets/dialog
import widgets/tabs
import ../case/exhibits { Exhibit }
import ../case/questions { Subject, subjects }
import ../controls
import ../court/hearing { Move }
import ../court/support { is_in_evidence, is_proved }
import ../session
import ./pictures { ExhibitPicture, StampedExhibit }

pub view CounselTable() {
  <tabs.Tabs
    id="subjects"
    class="subjects"
    aria-label="Subjects"
    items={subjects}
    selected={session.subject}
    on.select={session.turn_to(value)}
  >
    view label(subject) {
      if subject is :exhibit(exhibit) { {exhibit.label} } else { "Story" }
      if is_finished(subject) {
        <span class="tick" role="img" aria-label="done"><Icon name={icons.check}/></span>
      }
    }
  </tabs.Tabs>
  <tabs.Panel id="subjects" class="in-hand">
    match session.subject {
      :exhibit(exhibit) => {
        <Blotter key={exhibit} exhibit={exhibit}/>
        <Steps exhibit={exhibit}/>
      }
      :story => {
        <div class="blotter story">
          <h2>"What the paper can’t say"</h2>
          <p>
            "The note doesn’t show that the ceiling is still leaking, and the receipt doesn’t show "
            "why she needed a new bed. Ask someone who has seen it. There is nothing to mark or offer."
          </p>
        </div>
      }
    }
  </tabs.Panel>
}

fn is_finished(subject: Subject) -> Bool {
  match subject {
    :exhibit(exhibit) => is_in_evidence(session.entries, exhibit)
    :story => subject.facts().all(fact => is_proved(session.entries, fact))
  }
}

view Blotter(exhibit: Exhibit) {
  var is_enlarged = false

  <div class="blotter">
    <div class="paper"><StampedExhibit record={session.entries} exhibit={exhibit}/></div>
    <button class="icon small enlarge" aria-label="Look closer" on.click={@is_enlarged = true}>
      <Icon name={icons.zoom_in}/>
    </button>
  </div>
  if @is_enlarged {
    <dialog.Dialog class="closer" aria-label={exhibit.title} on.close={@is_enlarged = false}>
      <header class="row">
        <h2>{exhibit.title}</h2>
        <button class="end" on.click={@is_enlarged = false}>"Close"</button>
      </header>
      <Zoomable class="baize" label={exhibit.title}><ExhibitPicture exhibit={exhibit}/></Zoomable>
    </dialog.Dialog>
  }
}

// A step can be taken out of order, since that is a mistake worth making here.
view Steps(exhibit: Exhibit) {
  <div class="steps">
    <Step move={:mark(exhibit)}>"Mark it"</Step>
    <Step move={:show_opponent(exhibit)}>"Show Mr. Pruitt"</Step>
    if session.witness is none {
      <button disabled>"Show the witness"</button>
    } else {
      <Step move={:show_witness(exhibit)}>"Show the witness"</Step>
    }
    <Step move={:offer(exhibit)}>"Offer it"</Step>
  </div>
}

// A step is taken at one press, so it can't be a strike, which has to be confirmed.
type StepMove = Move where it is not :strike(_)

// A finished step stays focusable, so that someone on a keyboard doesn't lose their place.
view Step(move: StepMove, children: view()) {
  live is_done = hearing.is_done(session.entries, move)
  live is_open = not @is_done and session.challenge is none

  <button
    class.done={@is_done}
    class.brass={move is :offer(_) and @is_open}
    aria-disabled={not @is_open}
    on.click={controls.play_on_click(event, move)}
  >
    if @is_done { <Icon name={icons.check}/> }
    children()
  </button>
}
