// The hearing room: the exhibits on one side, the record on the other, and the witness between.
import ./counsel_table { CounselTable }
import ./exchange { Exchange }
import ./scene { Scene }
import ./witness_row { WitnessRow }

pub view Room() {
  <main>
    <section class="panel table" aria-label="Your exhibits"><CounselTable/></section>
    <section class="panel stage" aria-label="The hearing"><Scene/><Exchange/></section>
    <section class="panel lectern" aria-label="Examination"><WitnessRow/></section>
  </main>
}
