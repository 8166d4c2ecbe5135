// One subject in the debrief: its facts, and the answers that support each of them.
import ../case/facts { Fact, explanation_of }
import ../case/questions { Subject }
import ../case/witnesses { Witness }
import ../court/record { Entry, answer_at, was_shaken }
import ../court/support { is_proved, supporting_lines, supports }
import ../session
import ../words/prose { line_number }
import ./pictures { Portrait, StampedExhibit }

// `imagined` is the record with the `supposed` lines struck.
pub view FoundationCard(subject: Subject, imagined: [Entry], edit supposed: List<Int>) {
  <article class="panel foundation">
    <div class="picture">
      match subject {
        :exhibit(exhibit) => <StampedExhibit record={imagined} exhibit={exhibit}/>
        :story => <p>"What the paper can’t say"</p>
      }
    </div>
    <div class="facts">
      <h3>
        if subject is :exhibit(exhibit) { {exhibit.title} } else { "The rest of the story" }
      </h3>
      <ul>
        for basis in subject.bases() {
          for fact in [basis] + subject.facts_on(basis).flat_map(with_explanation) {
            lines = supporting_lines(session.entries, fact)
            <li class.dependent={fact != basis} class.unproved={not is_proved(imagined, fact)}>
              <span class="label">"{fact.label} "</span>
              if lines.is_empty() { <i>"not established"</i> }
              for line in lines {
                <AnswerChip line={line} imagined={imagined} supposed={edit @supposed}/>
              }
            </li>
          }
        }
      </ul>
    </div>
  </article>
}

// A fact that someone has made a concession about is followed by its explanation.
fn with_explanation(fact: Fact) -> List<Fact> {
  explanation = explanation_of(fact) else return [fact]
  is_conceded = Witness.all.any(it => was_shaken(session.entries, it, fact))
  if is_conceded { [fact, explanation] } else { [fact] }
}

view AnswerChip(line: Int, imagined: [Entry], edit supposed: List<Int>) {
  fn toggle() {
    if @supposed.has(line) { @supposed.retain(it => it != line) } else { @supposed.push(line) }
  }

  answer = answer_at(session.entries, line) else return

  <button
    class="plain answer"
    class.fallen={not supports(imagined, line, answer.fact)}
    aria-label="Suppose line {line_number(line)} were struck"
    aria-pressed={@supposed.has(line)}
    data-tip="{answer.witness.title}: “{answer.words}”"
    on.click={toggle()}
  >
    <Portrait witness={answer.witness}/>
    "line {line_number(line)}"
  </button>
}
