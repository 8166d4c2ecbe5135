// The lawyer's notes: what the subject in hand requires, and where the record has it.
import icons { Icon }
import ../case/facts { Fact }
import ../case/questions { Subject }
import ../court/record { answer_at }
import ../court/support { is_proved, shaken_lines, supporting_lines }
import ../session
import ./record_panel { Citation }

pub view Checklist(subject: Subject) {
  <h2 class="eyebrow">"What the record needs"</h2>
  for basis in subject.bases() { <Group basis={basis} facts={subject.facts_on(basis)}/> }
}

// How one witness knows is of no use to the next. So for as long as a fact is missing, its basis is
// ticked only if the witness on the stand has given it.
view Group(basis: Fact, facts: [Fact]) {
  accounts = supporting_lines(session.entries, basis)
  is_complete = facts.all(fact => is_proved(session.entries, fact))

  <ul class="checklist">
    if session.witness is some(witness) and not is_complete {
      <Item
        class="basis"
        label={basis.label.replace("the witness", witness.title)}
        lines={accounts.filter(is_from_the_stand)}
      />
    } else {
      <Item class="basis" label={basis.label} lines={accounts}/>
    }
    for fact in facts {
      <Item
        class="fact"
        label={fact.label}
        lines={supporting_lines(session.entries, fact)}
        shaken={shaken_lines(session.entries, fact)}
      />
    }
  </ul>
}

fn is_from_the_stand(line: Int) -> Bool {
  answer_at(session.entries, line)?.witness == session.witness
}

view Item(label: Str, lines: [Int], shaken: [Int] = [], ...li) {
  <li class.proved={not lines.is_empty()} ...>
    <Icon name={if lines.is_empty() { icons.circle_dashed } else { icons.circle_check }}/>
    <span class="label">"{label} "</span>
    if lines.is_empty() and shaken.is_empty() { <span class="sr-only">"is missing"</span> }
    for line in lines { <Citation line={line}/> }
    for line in shaken {
      <span class="shaken">" "<Citation line={line}/>" shaken"</span>
    }
  </li>
}
