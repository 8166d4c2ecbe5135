// Small helpers for building sentences.
import ../case/facts { Fact }

// "a", "a and b", or "a, b and c".
pub fn listed(items: [Text], conjunction: Str) -> Text {
  if items.size < 2 { return items.join("") }
  "{items[..items.size - 1].join(", ")} {conjunction} {items[items.size - 1]}"
}

pub fn clauses(facts: [Fact], conjunction: Str) -> Text {
  listed(facts.map(fact => "{fact.clause}"), conjunction)
}

pub fn paragraph(sentences: [Text]) -> Text {
  claim if sentences.is_empty() { result.is_empty() } else { result.starts_with(sentences[0]) }

  sentences.join(" ")
}

// The record counts its lines from 0, and people from 1.
pub fn line_number(line: Int) -> Int { line + 1 }

pub fn line_numbers(lines: [Int]) -> Text {
  numbers = listed(lines.sorted().map(line => "{line_number(line)}"), "and")
  if lines.size == 1 { "line {numbers}" } else { "lines {numbers}" }
}

expect line_numbers([0]) == "line 1"
expect line_numbers([11, 7]) == "lines 8 and 12"
expect listed([], "or") == ""
expect listed(["a"], "or") == "a"
expect listed(["a", "b", "c"], "or") == "a, b or c"
