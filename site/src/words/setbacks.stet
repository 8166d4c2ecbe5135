// The rulings that the opponent won, each with the words that gave him the chance.
import ../court/record { Entry }
import ./bench { reasons }
import ./mistake { Mistake }
import ./prose { line_number }
import ./transcript { speeches }

pub fn setbacks(record: [Entry]) -> List<Mistake> {
  var found = List<Mistake>()
  for line, entry in record {
    :ruled(ruling) = entry else continue
    cause = match ruling {
      :sustained(_) => line - 1
      :struck(answer, _) if record[line - 1] is :requested(:strike(_, :landlord)) => answer
      else => continue
    }

    found.push(Mistake {
      line_number: line_number(cause),
      said: speeches(record, cause)[0].words,
      lesson: reasons(record[..line], ruling),
      rule: ruling.rule(),
    })
  }

  found
}
