import ../court/findings { supported_claims }
import ../court/hearing { Move, replay }
import ../court/scripts {
  all_admitted, at_line, letter_admitted, letter_before_cross, letter_corroborated, letter_crossed,
  letter_explained, letter_foundation, note_foundation, photo_foundation, receipt_foundation,
  receipt_restored_by_notes, short_of,
}
import ../court/support { is_in_evidence }
import ../court/wandering { Whim, beginnings, wander }

// All that is said in response to `move`, once `earlier` has been played.
fn response_to(earlier: [Move], move: Move) -> List<Text> {
  record = replay(earlier + [move]).record
  var said = List<Text>()
  for line in replay(earlier).record.size..record.size {
    for speech in speeches(record, line) { said.push("{speech.speaker.title()}: {speech.words}") }
  }

  said
}

test "the judge quotes the words that lead" {
  expect response_to(letter_foundation, :ask(:letter_by_hand)) == [
    "You: How did Exhibit 1 get to the office, by hand?",
    "Mr. Pruitt: Objection. Leading.",
    "Judge Amari: Sustained under Rule 2. The words “by hand” supply the answer. Rephrase.",
  ]
}

test "an early offer is told everything that it lacks" {
  expect response_to(short_of(letter_foundation, :ask(:letter_who)), :offer(:letter))[2]
    == "Judge Amari: Sustained under Rule 5. Nothing on the record shows who wrote the letter, how the letter was delivered or when the letter was delivered."
}

test "an admission cites the lines of its foundation" {
  expect response_to(letter_foundation, :offer(:letter))[2]
    == "Judge Amari: Admitted under Rule 5. The foundation for Exhibit 1 is at lines 10, 12, 14 and 16."
}

test "a strike says what it takes with it" {
  expect response_to(letter_admitted, :strike(at_line(12))) == [
    "You: Your Honor, I move to strike the answer at line 12.",
    "Judge Amari: Struck under Rule 9. Line 12 is withdrawn. Without it, nothing shows who wrote the letter. Exhibit 1 is set aside.",
  ]
}

test "the opponent says why he moves to strike" {
  expect response_to(photo_foundation, :rest)[..2] == [
    "Mr. Pruitt: Move to strike line 14. The witness read that answer from notes.",
    "Judge Amari: Struck under Rule 8. Line 14 was read from notes. Without it, nothing shows when the photograph was taken.",
  ]
}

test "a line reads the same at the end of a hearing as when it was said" (whims: List<Whim>) {
  record = wander(each(beginnings), whims).record
  for line in 0..record.size {
    expect speeches(record, line) == speeches(record[..line + 1], line)
  }
}

test "asking for hearsay is stopped under Rule 3, and a guess is struck under it" {
  expect response_to(letter_foundation, :ask(:letter_told))[2]
    == "Judge Amari: Sustained under Rule 3. The words “were you told” invite a guess or hearsay."
  expect response_to(letter_foundation, :ask(:books_how_known))[2..] == [
    "Mr. Pruitt: Move to strike line 18. The witness is guessing.",
    "Judge Amari: Struck under Rule 3. Line 18 is not first-hand, so it can’t show how the witness knows the store’s records.",
  ]
}

test "an objection to a neutral question is overruled under Rule 2" {
  expect response_to(photo_foundation, :ask(:photo_fair))[2]
    .starts_with("Judge Amari: Overruled under Rule 2.")
}

test "each exhibit is refused and admitted under the rule for its kind" {
  (exhibit, foundation, rule) = each(
    (Exhibit.letter, letter_foundation, "Rule 5"),
    (Exhibit.photograph, photo_foundation + [:ask(:photo_when)], "Rule 6"),
    (Exhibit.receipt, receipt_foundation + [:ask(:receipt_when)], "Rule 7"),
    (Exhibit.note, note_foundation, "Rule 5"),
  )
  first_question = foundation.first_where(it => it is :ask(_)) else panic("it has questions")
  refusal = response_to(short_of(foundation, first_question), :offer(exhibit)).last() else ""
  admission = response_to(foundation, :offer(exhibit)).last() else ""
  expect refusal.starts_with("Judge Amari: Sustained under {rule}.")
  expect admission.starts_with("Judge Amari: Admitted under {rule}.")
}

test "an admission cites every answer that stands, and none that was struck" {
  expect response_to(letter_corroborated, :offer(:letter))[2]
    .ends_with("at lines 10, 12, 14, 16 and 23.")
  expect response_to(letter_corroborated + [:strike(at_line(12))], :offer(:letter))[2]
    .ends_with("at lines 10, 14, 16 and 23.")
}

test "striking how a witness knows names the facts that fall, and those that are kept" {
  expect response_to(letter_corroborated + [:offer(:letter)], :strike(at_line(8)))[1]
    == "Judge Amari: Struck under Rule 9. Line 8 is withdrawn. Without it, nothing shows what the letter is, how the letter was delivered or when the letter was delivered. Other testimony still shows who wrote the letter. Exhibit 1 is set aside."
  expect response_to(short_of(letter_foundation, :ask(:letter_what)), :strike(at_line(8)))[1]
    .ends_with("withdrawn. No required fact depends on it.")
}

test "hearsay is heard from the witness who gave it, and is called hearsay" {
  expect response_to(letter_corroborated, :ask(:letter_how_sent))[1..3] == [
    "Mr. Osei: She told me afterward that she took it to the office herself.",
    "Mr. Pruitt: Move to strike line 25. That is somebody else’s word.",
  ]
}

test "a question on the store's practice names the receipt that Rule 1 stops it for" {
  said =
    response_to([:call(:halloran), :mark(:receipt), :ask(:books_how_known)], :ask(:routine_what))
  expect said[2]
    == "Judge Amari: Sustained under Rule 1. Exhibit 1 has not been shown to Ms. Halloran."
  expect said[0].contains("Exhibit 1")
}

// What the judge and the opponent say from a line onward, numbered as people count.
fn rulings_from(number: Int, moves: [Move]) -> List<Text> {
  record = replay(moves).record
  var said = List<Text>()
  for line in number - 1..record.size {
    for speech in speeches(record, line) {
      if speech.speaker is :judge | :opponent { said.push("{line + 1} {speech.words}") }
    }
  }

  said
}

test "an account of how the witness knows restores the exhibit, each time" {
  again = Move.ask(:letter_how_known)
  said =
    rulings_from(21, letter_admitted + [:strike(at_line(8)), again, :strike(at_line(22)), again])
  expect said.size == 3
  expect said[0] == "23 Restored under Rule 9. With line 22, Exhibit 1 is back in evidence."
  expect said[1].starts_with("25 Struck") and said[1].ends_with("Exhibit 1 is set aside.")
  expect said[2] == "28 Restored under Rule 9. With line 27, Exhibit 1 is back in evidence."
}

test "an exhibit is restored only by its last missing fact, and never by a guess" {
  moves: List<Move> = [
    :strike(at_line(14)), :strike(at_line(16)), :ask(:letter_how_sent), :call(:osei),
    :show_witness(:letter), :ask(:letter_how_known), :ask(:letter_when), :call(:tavares),
    :ask(:letter_when),
  ]
  expect rulings_from(23, letter_admitted + moves) == [
    "32 Move to strike line 31. The witness is guessing.",
    "33 Struck under Rule 3. Line 31 is not first-hand, so it can’t show when the letter was delivered.",
    "37 Restored under Rule 9. With line 36, Exhibit 1 is back in evidence.",
  ]
}

test "an exhibit that was never admitted isn't restored" {
  expect rulings_from(
    19,
    letter_foundation + [:strike(at_line(16)), :ask(:letter_when), :offer(:letter)],
  )
    == [
      "22 No objection to the letter, Your Honor. Only to its tone.",
      "22 Admitted under Rule 5. The foundation for Exhibit 1 is at lines 10, 12, 14 and 20.",
    ]
}

test "another witness's reading from notes restores the receipt, until you rest" {
  moves = receipt_restored_by_notes + [:rest]
  expect rulings_from(26, moves) == [
    "30 Restored under Rule 9. With line 29, Exhibit 1 is back in evidence.",
    "31 Move to strike line 29. The witness read that answer from notes.",
    "32 Struck under Rule 8. Line 29 was read from notes. Without it, nothing shows that the receipt was made at the sale. Exhibit 1 is set aside.",
  ]
  expect supported_claims(replay(moves).record).is_empty()
}

test "a reinstatement takes two lines, and a third if it brings an exhibit back" {
  said: List<Text> = [
    "You: Your Honor, I ask that line 14 be reinstated.",
    "Judge Amari: Reinstated under Rule 9. Line 14 stands.",
    "Judge Amari: Restored under Rule 9. With line 14, Exhibit 1 is back in evidence.",
  ]
  expect response_to(letter_admitted + [:strike(at_line(14))], :reinstate(at_line(14))) == said
  expect response_to(letter_foundation + [:strike(at_line(14))], :reinstate(at_line(14)))
    == said[..2]
}

test "an objection of yours shares a line with its ruling, and the witness replies if it's lost" {
  denial = "Ms. Halloran: Never. The drawer won’t open until one has printed."
  passed = [Move.allow_cross] + receipt_foundation + [:pass]
  expect response_to([], :allow_cross) == [
    "Judge Amari: Cross-examination is allowed under Rule 11. Counsel, call your first witness.",
  ]
  expect response_to(short_of(passed, :pass), :pass)
    == ["You: I pass the witness.", "Mr. Pruitt: You sometimes skip the receipt, don’t you?"]
  expect response_to(passed, :let_go) == [denial, "Mr. Pruitt: Nothing further."]
  expect response_to(passed, :object(:secondhand)) == [
    "You: Objection. Guess or hearsay.",
    "Judge Amari: Overruled under Rule 3. The question asks only what Ms. Halloran saw or did.",
    denial,
    "Mr. Pruitt: Nothing further.",
  ]
  expect rulings_from(22, passed + [:object(:beyond_direct)]) == [
    "22 Overruled under Rule 11. Ms. Halloran has said that the store regularly makes such receipts, and may be asked about it.",
    "24 Nothing further.",
  ]
}

test "a Shaken ruling says what is lost and set aside, or that nothing is" {
  expect rulings_from(24, letter_crossed)[0]
    == "24 Shaken under Rule 11. What Ms. Tavares says to show how the letter was delivered counts only once line 23 is explained. As it stands, nothing shows how the letter was delivered. Exhibit 1 is set aside."
  expect response_to([:allow_cross, :call(:tavares), :ask(:room_how_known), :pass], :let_go)[1]
    == "Judge Amari: Shaken under Rule 11. What Ms. Tavares says to show that no repair was made counts only once line 7 is explained. Nothing that was shown is lost."
}

test "a strike names the facts that rested on an explanation, and not the explanation" {
  expect response_to(letter_explained, :strike(at_line(35)))[1]
    == "Judge Amari: Struck under Rule 9. Line 35 is withdrawn. Without it, nothing shows how the letter was delivered. Exhibit 1 is set aside."
  expect not response_to(letter_explained, :strike(at_line(9)))[1].contains("office")
}

test "a reader of the judge's words always knows which exhibits are in evidence" (
  whims: List<Whim>,
) {
  set_time_limit(120s)
  hearing = wander(each<List<Move>>([], all_admitted, letter_before_cross, letter_explained), whims)
  var believed_in = Set<Exhibit>(), latest_answer = 0
  for line, entry in hearing.record {
    said = speeches(hearing.record, line).last() else panic("every line is spoken")
    so_far = hearing.record[..line + 1]
    if entry is :answered(_) { latest_answer = line + 1 }
    if entry is :ruled(:reinstated(back)) { latest_answer = back + 1 }
    for at, exhibit in marked_exhibits(so_far) {
      name = "Exhibit {at + 1}"
      if said.words.contains("The foundation for {name} is")
          or said.words.contains("With line {latest_answer}, {name} is back in evidence.") {
        expect not believed_in.has(exhibit)
        believed_in.add(exhibit)
      }

      if said.words.contains("{name} is set aside.") { believed_in.swap_remove(exhibit) }
      is_about_to_rule = entry is :answered(_) | :ruled(:reinstated(_))
        and hearing.record.get(line + 1) is some(:ruled(_))
      if not is_about_to_rule {
        expect believed_in.has(exhibit) == is_in_evidence(so_far, exhibit)
      }
    }
  }
}
