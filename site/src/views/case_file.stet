// What the lawyer is told before the hearing, and can look back at during it.
import ../case/claims { Claim }
import ../case/rules { Rule, footnote, wording }
import ../case/witnesses { Witness, interview_notes }
import ../words/prose { listed }
import ./pictures { Portrait }

pub view CaseFile() {
  <div class="file">
    <section>
      <h2>"The case"</h2>
      <p class="story">
        "Noemi Tavares rents apartment 3B from Victor Crane. Last fall the rain began to come "
        "through her bedroom ceiling. She wrote to him, got a note back, and ended up buying a new "
        "bed. She wants the roof fixed and her $486 back."
      </p>
      <p class="story">
        "She has brought four pieces of paper to the clinic. Judge Amari will consider none of them "
        "until a witness has accounted for it, and Mr. Crane’s lawyer, Mr. Pruitt, misses nothing."
      </p>
    </section>
    <section>
      <h2>"What you have to show"</h2>
      <ol class="claims">
        for pleaded in Claim.all {
          <li><strong>{pleaded.statement}</strong><small>{evidence_needed(pleaded)}</small></li>
        }
      </ol>
    </section>
    <section class="across">
      <h2>"Who you can call"</h2>
      <ul class="people">
        for witness in Witness.all {
          <li class="panel">
            <Portrait witness={witness}/>
            <div><h3>{witness.full_name}</h3><p class="eyebrow">{witness.role}</p></div>
            <p class="across">{interview_notes(witness)}</p>
          </li>
        }
      </ul>
    </section>
  </div>
}

fn evidence_needed(pleaded: Claim) -> Text {
  exhibits = listed(pleaded.exhibits.map(it => "the {it.name}"), "or")
  fact = pleaded.testimony else return "Needs {exhibits}."
  "Needs {exhibits}, and testimony to show {fact.clause}."
}

pub view RuleBook(cited: Rule? = none) {
  <ol class="rules">
    for rule in Rule.all {
      <li aria-current={rule == cited} tabindex="-1" autofocus={rule == cited}>
        <h3><span>"{rule.citation()}. "</span>{rule.title}</h3>
        <p>{wording(rule)}</p>
        if footnote(rule) is some(remark) { <small role="note">{remark}</small> }
      </li>
    }
  </ol>
}
