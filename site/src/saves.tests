test "a save of this edition reads back as it was" (has_begun: Bool, moves: List<Move>) {
  progress = Progress { edition: current_edition, has_begun, moves }
  expect read_save(json.encode(progress)) == progress
}

test "of any other edition's save, older or newer, no move is read" (moves: List<Move>) {
  edition = each<Int?>(none, current_edition - 1, current_edition + 1)
  save = json.encode(Progress { edition, has_begun: true, moves })
  expect read_save(save)
    == if moves.is_empty() { fresh_start } else { Progress { obstacle: :other_edition } }
}

test "another edition is recognized, whatever shape its moves have" {
  rest = each(`"moves":[{"cross":"crane"}]`, `"moves":"a,b"`, `"steps":["rest"]`, `"has_begun":2`)
  expect read_save(`{"edition":900,` + rest + "}").obstacle == :other_edition
}

test "a damaged save isn't taken for an empty one" {
  whole = json.encode(Progress { edition: current_edition, has_begun: true, moves: [:call(:osei)] })
  expect read_save(whole[..each(0..whole.size)]).obstacle == :unreadable
  expect read_save(whole.replace("osei", "crane")).obstacle == :unreadable
  expect ["null", "[]", "7"].all(it => read_save(it).obstacle == :unreadable)
}
