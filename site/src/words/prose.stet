// Small helpers for building sentences.

// "a", "a and b", or "a, b and c".
pub fn listed(items: [Text], conjunction: Str) -> Text {
  if items.size < 2 { return items.join("") }
  "{items[..items.size - 1].join(", ")} {conjunction} {items[items.size - 1]}"
}

// The record counts its lines from 0, and people from 1.
pub fn line_number(line: Int) -> Int { line + 1 }

expect listed([], "or") == ""
expect listed(["a"], "or") == "a"
expect listed(["a", "b", "c"], "or") == "a, b or c"
