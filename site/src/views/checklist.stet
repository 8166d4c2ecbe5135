// The lawyer's notes: what the subject in hand requires, and where the record has it.
import icons { Icon }
import ../case/facts { Fact, basis_of }
import ../case/questions { Subject }
import ../court/record { answer_at }
import ../court/support { supporting_lines }
import ../session
import ./record_panel { Citation }

pub view Checklist(subject: Subject) {
  <h2 class="eyebrow">"What the record needs"</h2>
  for basis in subject.bases() {
    <ul class="checklist">
      <Item
        class="basis"
        label={basis.label.replace("the witness", session.witness?.title else "the witness")}
        lines={supporting_lines(session.entries, basis).filter(is_from_the_stand)}
      />
      for fact in subject.facts() if basis_of(fact) == basis {
        <Item class="fact" label={fact.label} lines={supporting_lines(session.entries, fact)}/>
      }
    </ul>
  }
}

// How one witness knows is of no use to the next, so only the present witness's account is ticked.
fn is_from_the_stand(line: Int) -> Bool {
  answer_at(session.entries, line)?.witness == session.witness
}

view Item(label: Str, lines: [Int], ...li) {
  <li class.proved={not lines.is_empty()} ...>
    <Icon name={if lines.is_empty() { icons.circle_dashed } else { icons.circle_check }}/>
    <span class="label">"{label} "</span>
    if lines.is_empty() { <span class="sr-only">"is missing"</span> }
    for line in lines { <Citation line={line}/> }
  </li>
}
