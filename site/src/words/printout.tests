import ../court/hearing { replay }
import ../court/scripts { letter_admitted }

test "the printed transcript has every speech, and then the findings" {
  lines = printed_transcript(replay(letter_admitted + [:rest]).record).lines()
  expect lines[3] == "   1  You: The tenant calls Noemi Tavares."
  expect lines[22..] == [
    "  19  You: The tenant rests, Your Honor.",
    "",
    "Findings under Rule 10",
    "The bedroom ceiling leaked and grew mold: not supported",
    "She asked in writing for a repair: supported",
    "The landlord knew about the leak: supported",
    "He refused to fix it, and never has: not supported",
    "The leak cost her $486 for a new bed: not supported",
  ]
}
