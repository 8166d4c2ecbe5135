// Puts a question together from an opening and an ending.
import ../case/questions { Opening, Question, Subject }
import ../case/witnesses { Witness }
import ../controls
import ../court/cross { redirect_questions }
import ../session
import ../words/phrasing { Setting }

pub view QuestionBuilder(subject: Subject, witness: Witness) {
  var opening: Opening? = none
  var draft: Question? = none
  live setting = Setting { witness, marked: session.marked }
  live questions = subject.questions() + redirect_questions(session.entries, witness)

  // A question for redirect is no use with the next witness.
  task drop_stale_draft {
    restart on @questions

    if not @questions.any(it => @draft == it) { @draft = none }
  }

  fn open_with(choice: Opening) {
    if @opening != choice { (@opening, @draft) = (choice, none) }
    Window.scroll_into_view("endings")
  }

  fn ask(click: PointerEvent) {
    question = @draft else return
    (@opening, @draft) = (none, none)
    Window.focus("openings")
    controls.play_on_click(click, :ask(question))
  }

  <div class="builder">
    <div class="sentence">
      <p>
        if @opening is some(opening) {
          <b>"{opening.words} "</b>
        } else {
          <span class="blank">"Pick an opening"</span>
          " "
        }
        if @draft is some(draft) {
          {@setting.ending(draft)}
        } else {
          <span class="blank">"and then an ending"</span>
        }
      </p>
      <button class="primary" disabled={@draft is none} on.click={ask(event)}>"Ask"</button>
    </div>
    <div id="openings" class="tiles openings" role="group" aria-label="Openings" tabindex="-1">
      for choice in Opening.all if @questions.any(it => it.opening == choice) {
        <button aria-pressed={@opening == choice} on.click={open_with(choice)}>
          {choice.words}
        </button>
      }
    </div>
    <div id="endings" class="tiles endings" role="group" aria-label="Endings">
      for question in @questions if @opening == question.opening {
        <button aria-pressed={@draft == question} on.click={@draft = question}>
          {@setting.ending(question)}
        </button>
      }
    </div>
  </div>
}
