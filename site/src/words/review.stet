// What the lawyer takes away from a hearing: the points that they lost, and the whole transcript.
import fields
import ../case/claims { Claim }
import ../case/rules { Rule }
import ../court/findings { is_supported }
import ../court/record { Entry }
import ./bench { reasons }
import ./prose { line_number }
import ./transcript { speeches }

// A ruling that the opponent won, and the words that gave him the chance.
pub data Setback { line_number: Int, said: Text, reason: Text, rule: Rule }
pub Setback is fields.Fields

pub fn setbacks(record: [Entry]) -> List<Setback> {
  var found = List<Setback>()
  for line, entry in record {
    :ruled(ruling) = entry else continue
    cause = match ruling {
      :sustained(_) => line - 1
      :struck(answer, _) if record[line - 1] is :requested(:strike(_, :landlord)) => answer
      else => continue
    }

    found.push(Setback {
      line_number: line_number(cause),
      said: speeches(record, cause)[0].words,
      reason: reasons(record[..line], ruling),
      rule: ruling.rule(),
    })
  }

  found
}

pub fn printed_transcript(record: [Entry]) -> Text {
  var text = "TAVARES v. CRANE\nTranscript of a practice hearing\n\n"
  for line in 0..record.size {
    number = "{line_number(line)}".pad_start(4)
    for speech in speeches(record, line) {
      text.add("{number}  {speech.speaker.title()}: {speech.words}\n")
    }
  }

  text.add("\nFindings under {Rule.findings.citation()}\n")
  for pleaded in Claim.all {
    outcome = if is_supported(record, pleaded) { "supported" } else { "not supported" }
    text.add("{pleaded.statement}: {outcome}\n")
  }

  text
}
