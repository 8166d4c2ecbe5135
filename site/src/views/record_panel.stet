// The transcript, with a number on every line.
import ../case/facts { basis_of }
import ../court/cross { concession_line }
import ../court/record { Answer, answer_at, is_struck, is_withdrawn }
import ../court/support { has_attested, is_shaken }
import ../session
import ../words/prose { line_number }
import ../words/transcript { speeches }
import ./reference { LinkedWords }
import ./strike_button { ReinstateButton, StrikeButton }

// The line that a citation was last followed to. It's highlighted until the record changes.
var followed: Int? = none

task drop_highlight {
  restart on session.entries

  @followed = none
}

fn follow_citation(line: Int) {
  @followed = line
  Window.focus("line-{line}")
}

pub view RecordPanel() {
  <header><h2>"The record"</h2></header>
  <div
    class="lines"
    tabindex="0"
    role="group"
    aria-label="Transcript"
    follow={session.entries.size}
  >
    if session.entries.is_empty() {
      <p class="nothing">
        "Everything that is said will be taken down here. The judge rules on this alone."
      </p>
    }
    for line in 0..session.entries.size { <Line line={line}/> }
  </div>
}

view Line(line: Int) {
  <div id="line-{line}" class="line" class.followed={@followed == line} tabindex="-1">
    <span class="gutter">"{line_number(line)}"</span>
    <div>
      for i, speech in speeches(session.entries, line) key i {
        <p class.opponent={speech.speaker == :opponent}>
          if speech.speaker != :reporter { <b>"{speech.speaker.title()}: "</b> }
          match speech.speaker {
            :reporter => <i>"({speech.words})"</i>
            :witness(_) if session.entries[line] is :answered(_) => <Testimony line={line}/>
            else => <LinkedWords speech={speech}/>
          }
        </p>
      }
    </div>
  </div>
}

view Testimony(line: Int) {
  answer = answer_at(session.entries, line) else return

  if is_struck(session.entries, line) {
    <del>{answer.words}</del>
    if is_withdrawn(session.entries, line) { <ReinstateButton line={line}/> }
  } else {
    {answer.words}
    <StrikeButton line={line}/>
    if answer.source.is_firsthand() { <Flaws answer={answer}/> }
  }
}

// What keeps a first-hand answer that hasn't been struck from counting.
view Flaws(answer: Answer) {
  if basis_of(answer.fact) is some(basis)
      and not has_attested(session.entries, answer.witness, basis) {
    <small class="unfounded">"This won’t count until the witness says again how they know."</small>
  }
  if is_shaken(session.entries, answer.witness, answer.fact)
      and concession_line(session.entries, answer.witness, answer.fact) is some(conceded) {
    <small class="unfounded">
      "Shaken. This won’t count until the witness explains line {line_number(conceded)}."
    </small>
  }
}

// A line's number, which quotes the line on hover and goes to it on a click.
pub view Citation(line: Int) {
  speech = speeches(session.entries, line).last() else return

  <button
    class="plain citation"
    aria-label="Go to line {line_number(line)}"
    data-tip="{speech.speaker.title()}: “{speech.words}”"
    on.click={follow_citation(line)}
  >
    "line {line_number(line)}"
  </button>
}
