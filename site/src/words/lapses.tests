import ../case/questions { subjects }
import ../court/hearing { Move, replay }
import ../court/scripts {
  at_line, letter_challenged, letter_crossed, letter_explained, receipt_foundation,
}
import ../court/wandering { follow_advice }

fn listed_for(moves: [Move]) -> List<Text> {
  lapses(replay(moves).record)
    .map(it => "{it.line_number} {it.kind else "unnamed"}, {it.rule.citation()}. {it.lesson}")
}

// He asks about the neighbors at line 6, before Mr. Osei has said anything about the bed.
const osei_passed: List<Move> = [:allow_cross, :call(:osei), :ask(:room_how_known), :pass]

test "where two objections were sound, a miss or a loss names both, and either will do" {
  both = "Object: “Guess or hearsay” under Rule 3 or “Beyond the direct” under Rule 11."
  expect listed_for(osei_passed + [:let_go]) == ["6 Missed objection, Rule 3. {both}"]
  expect listed_for(osei_passed + [:object(:leading)])
    == ["7 Lost objection: Leading, Rule 11. {both}"]
  expect listed_for(osei_passed + [:object(each(Ground.secondhand, Ground.beyond_direct))]) == []
}

test "an objection is judged by the record at the time" {
  let_go = [Move.allow_cross] + receipt_foundation + [:pass, :let_go]
  expect listed_for(let_go + [:strike(at_line(19))]) == []
  expect listed_for(osei_passed + [:let_go, :ask(:bed_what)]) == listed_for(osei_passed + [:let_go])
}

test "a concession is listed just while it has no explanation, and no other reply is" {
  expect listed_for(letter_explained).size == 1
  expect listed_for(letter_explained + [:strike(at_line(35))]) == listed_for(letter_crossed)
  expect listed_for(letter_challenged + [:let_go, :let_go, :object(:beyond_direct)])
      .map(it => it.cut(',').0)
    == ["22 Unexplained concession", "24 Missed objection"]
}

test "if Rule 4 would stop the question that mends a concession, the one before it is given too" {
  expect listed_for(letter_crossed + [:strike(at_line(9))])[1]
    == "23 Unexplained concession, Rule 11. Ask Ms. Tavares “How do you recognize Exhibit 1?” and then “What was your reason for delivering Exhibit 1 the way you did?”"
}

test "an explanation that doesn't count needs only the question on how its own witness knows" {
  unfounded = letter_explained + [:strike(at_line(9))]
  lapse = "23 Explanation doesn't count, Rule 4. Ask Ms. Tavares “How do you recognize Exhibit 1?”"
  osei: List<Move> = [:call(:osei), :show_witness(:letter), :ask(:letter_how_known)]
  expect listed_for(unfounded + each([], osei))[1..] == [lapse]
  expect listed_for(unfounded + [:reinstate(at_line(9))]) == listed_for(letter_explained)
  expect listed_for(unfounded + [:strike(at_line(35))])
    == listed_for(letter_crossed + [:strike(at_line(9))])
}

test "someone who follows the hints has no lapse" {
  var hearing = replay([:allow_cross])
  follow_advice(edit hearing, each(subjects), 120)
  expect hearing.record.has(:nothing_further) and lapses(hearing.record) == []
}
