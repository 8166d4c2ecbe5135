// The last screen: which claims the admitted evidence supports, and what each of them rests on.
import browser
import ../case/claims { Claim }
import ../case/questions { subjects }
import ../controls
import ../court/cross { has_cross }
import ../court/findings { supported_claims }
import ../court/striking { without_all }
import ../session
import ../words/printout { printed_transcript }
import ../words/prose { line_numbers }
import ./claim_card { ClaimCard }
import ./foundation_card { FoundationCard }
import ./mistake_table { LapseTable, SetbackTable }
import ./reference { RuleLink }

pub view Debrief() {
  // The lines that the lawyer is imagining struck. The real record is never changed from here.
  var supposed: List<Int> = []
  live imagined = without_all(session.entries, @supposed)

  // If another tab replaces the hearing, the same lines hold other answers.
  task drop_suppositions {
    restart on session.entries

    @supposed = []
  }

  <main>
    <Finding/>
    <div class="analysis">
      <section class="findings">
        <h2>"The claims"</h2>
        for pleaded in Claim.all { <ClaimCard record={@imagined} pleaded={pleaded}/> }
      </section>
      <section>
        <h2>"What they rest on"</h2>
        <p class="muted">
          "How sturdy is your case? Press any answer to see what would fall if it were struck."
        </p>
        <div class="foundations">
          for subject in subjects key subject {
            <FoundationCard subject={subject} imagined={@imagined} supposed={edit @supposed}/>
          }
        </div>
      </section>
    </div>
    <section><h2>"Where Mr. Pruitt stopped you"</h2><SetbackTable/></section>
    if has_cross(session.entries) {
      <section><h2>"Cross-examination and redirect"</h2><LapseTable/></section>
    }
    <div class="supposition" role="status">
      if not @supposed.is_empty() {
        <p>
          "With {line_numbers(@supposed)} struck, {supported_claims(@imagined).size} of {Claim.all.size} claims would be supported."
        </p>
        <button class="brass" on.click={@supposed = []}>"Back to the real record"</button>
      }
    </div>
  </main>
}

view Finding() {
  live count = supported_claims(session.entries).size

  <header class="panel">
    <img src="/people/judge.svg" alt="Judge Amari"/>
    <div>
      <p class="eyebrow">"Debrief"</p>
      <h2 class="score" tabindex="-1" autofocus>
        "Admitted evidence supports {@count} of {Claim.all.size} claims"
      </h2>
      <p class="remark">
        "“I make these findings under " <RuleLink rule={:findings}/> ". {closing_remark(@count)}”"
      </p>
    </div>
    <div class="actions">
      <button class="primary" on.click={controls.play_on_click(event, :reopen)}>
        "Reopen the hearing"
      </button>
      <button on.click={download_transcript()}>"Download the transcript"</button>
    </div>
  </header>
}

fn download_transcript() {
  Files.download(File([printed_transcript(session.entries)], "tavares-v-crane.txt"))
}

table closing_remark(supported: Int) -> Str {
  0     => "Your client may well be right, counsel, but I can go only by what is in evidence."
  1..=2 => "You have made a start. The rest of your client’s story has yet to be proved."
  3..=4 => "You have most of it, counsel. Look at what is missing, and ask to reopen."
  else  => "That was properly done, counsel. Mr. Pruitt, your client should call a roofer."
}
