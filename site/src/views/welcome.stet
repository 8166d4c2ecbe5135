// The first screen.
import icons { Icon }
import ../case/exhibits { Exhibit }
import ../case/rules { caveat }
import ../controls
import ../saves { Obstacle }
import ./case_file { CaseFile, RuleBook }
import ./pictures { ExhibitPicture }

pub view Welcome(obstacle: Obstacle?) {
  <main>
    <div class="hero">
      <div class="pitch">
        <p class="eyebrow">"Tavares v. Crane · A practice hearing"</p>
        <h1>"Getting the Exhibit Admitted"</h1>
        <p class="lead">
          "You have the letter, the photograph, the receipt and a very rude note. None of it is "
          "evidence until you ask the right person the right questions."
        </p>
        if obstacle is some(found) { <p class="notice" role="alert">{notice(found)}</p> }
        <div class="ways">
          <button class="brass" on.click={controls.begin(event, wants_cross: false)}>
            "Begin the hearing"<Icon name={icons.arrow_right}/>
          </button>
          <button class="ghost harder" on.click={controls.begin(event, wants_cross: true)}>
            "Begin with cross-examination"
          </button>
        </div>
      </div>
      <div class="pile" aria-hidden="true">
        for exhibit in Exhibit.all { <div><ExhibitPicture exhibit={exhibit}/></div> }
      </div>
    </div>
    <div class="reading">
      <ol class="method">
        <li><h2>"Mark it"</h2>"Give the exhibit a number, so that the record can name it."</li>
        <li><h2>"Show it"</h2>"Your opponent gets a look, and so does the witness."</li>
        <li>
          <h2>"Ask about it"</h2>
          "First how the witness knows. Then what it is, who made it and when."
        </li>
        <li><h2>"Offer it"</h2>"If an objection is sustained, rephrase or call someone else."</li>
      </ol>
      <CaseFile/>
      <section>
        <h2 class="title">"The rules of this hearing"</h2>
        <p class="caveat muted">
          "{caveat} A real tribunal’s rules will differ, so read them before you appear."
        </p>
        <RuleBook/>
      </section>
      <button class="primary" on.click={controls.begin(event, wants_cross: false)}>
        "Go to the hearing room"
      </button>
    </div>
  </main>
}

table notice(obstacle: Obstacle) -> Str {
  :other_edition => "Your saved hearing is from another edition of this exercise, and can't be reopened. Beginning will replace it."
  :unreadable    => "Your saved hearing can't be read. Beginning will replace it."
}
