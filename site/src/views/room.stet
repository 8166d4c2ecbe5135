// The hearing room: the exhibits on one side, the record on the other, and the witness between.
import ../court/cross { has_cross }
import ../session
import ./checklist { Checklist }
import ./counsel_table { CounselTable }
import ./cross_panel { ObjectionPanel, PassBar }
import ./exchange { Exchange }
import ./hint { Hint }
import ./question_builder { QuestionBuilder }
import ./record_panel { RecordPanel }
import ./scene { Scene }
import ./witness_row { WitnessRow }

pub view Room() {
  <main>
    <section class="panel table" aria-label="Your exhibits"><CounselTable/></section>
    <section class="panel stage" aria-label="The hearing"><Scene/><Exchange/></section>
    <section class="panel lectern" aria-label="Examination" tabindex="-1">
      <WitnessRow/>
      if session.challenge is some(challenge) {
        <ObjectionPanel challenge={challenge}/>
      } else if session.witness is some(witness) {
        if has_cross(session.entries) { <PassBar witness={witness}/> }
        // The key drops a half-built question when the subject changes.
        <QuestionBuilder key={session.subject} subject={session.subject} witness={witness}/>
      } else {
        <p class="invitation">
          "Choose someone to call to the stand. Your client is a good place to start."
        </p>
      }
    </section>
    <section class="panel notes" aria-label="Your notes">
      <Checklist subject={session.subject}/>
      <Hint/>
    </section>
    <section class="panel record" aria-label="The record"><RecordPanel/></section>
  </main>
}
