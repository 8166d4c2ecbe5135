// The whole transcript, for the lawyer to take away.
import ../case/claims { Claim }
import ../case/rules { Rule }
import ../court/findings { is_supported }
import ../court/record { Entry }
import ./prose { line_number }
import ./transcript { speeches }

pub fn printed_transcript(record: [Entry]) -> Text {
  var text = "TAVARES v. CRANE\nTranscript of a practice hearing\n\n"
  for line in 0..record.size {
    number = "{line_number(line)}".pad_start(4)
    for speech in speeches(record, line) {
      text.add("{number}  {speech.speaker.title()}: {speech.words}\n")
    }
  }

  text.add("\nFindings under {Rule.findings.citation()}\n")
  for pleaded in Claim.all {
    outcome = if is_supported(record, pleaded) { "supported" } else { "not supported" }
    text.add("{pleaded.statement}: {outcome}\n")
  }

  text
}
