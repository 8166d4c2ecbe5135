// The case file and the rules, in a sheet that can be opened during the hearing.
import widgets/dialog
import ../case/rules { Rule, caveat, wording }
import ../words/transcript { Speech }
import ./case_file { CaseFile, RuleBook }

pub type Reference = case_file | rules(cited: Rule?)

var opened: Reference? = none

pub fn look_up(reference: Reference) { @opened = reference }

pub view ReferenceSheet() {
  reference = @opened else return
  title = if reference == :case_file { "Case file" } else { "The rules of this hearing" }

  <dialog.Sheet side={:right} class="reference" aria-label={title} on.close={@opened = none}>
    <header class="row">
      <h2>{title}</h2>
      <button class="end" on.click={@opened = none}>"Close"</button>
      // It's in the header so that it stays in sight when the sheet opens at a later rule.
      if reference is :rules(_) { <small class="caveat muted">{caveat}</small> }
    </header>
    <div class="contents">
      match reference {
        :case_file => <CaseFile/>
        :rules(cited) => <RuleBook cited={cited}/>
      }
    </div>
  </dialog.Sheet>
}

pub view RuleLink(rule: Rule) {
  <button class="link rule" data-tip={wording(rule)} on.click={look_up(:rules(rule))}>
    {rule.citation()}
  </button>
}

// A speech's words, with a link where it cites a rule.
pub view LinkedWords(speech: Speech) {
  if speech.rule is some(rule)
      and speech.words.cut_text("{rule.citation()}.") is (before, some(after)) {
    {before}
    <span class="unbroken"><RuleLink rule={rule}/>"."</span>
    {after}
  } else {
    {speech.words}
  }
}
