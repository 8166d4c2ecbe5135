// One claim in the debrief, with how each thing that it needs has fared.
import icons { Icon }
import ../case/claims { Claim }
import ../court/findings { is_supported }
import ../court/record { Entry }
import ../court/standing { standing_of }
import ../court/support { supporting_lines }
import ../words/prose { line_numbers }

pub view ClaimCard(record: [Entry], pleaded: Claim) {
  live is_made_out = is_supported(record, pleaded)

  <article class="panel claim" class.supported={@is_made_out}>
    <h3>{pleaded.statement}</h3>
    <span class="outcome">
      if @is_made_out { "Supported" } else { "Not supported" }
    </span>
    <ul>
      for i, exhibit in pleaded.exhibits key i {
        standing = standing_of(record, exhibit)
        <Need is_met={standing == :admitted}>
          "{if i == 0 { "The" } else { "Or the" }} {exhibit.name}: {standing.label.lower_ascii()}"
        </Need>
      }
      if pleaded.testimony is some(fact) {
        lines = supporting_lines(record, fact)
        <Need is_met={not lines.is_empty()}>
          "And testimony to show {fact.clause}: "
          if lines.is_empty() { "none" } else { {line_numbers(lines)} }
        </Need>
      }
    </ul>
  </article>
}

view Need(is_met: Bool, children: view()) {
  <li class.met={is_met}>
    <Icon name={if is_met { icons.check } else { icons.x }}/><span>children()</span>
  </li>
}
