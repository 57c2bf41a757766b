// What's wrong with a street file.

// `line` is none if the mistake is that a line is missing.
pub data Mistake { line: Size?, message: Text }

// The word that was `found` is empty if the line had ended.
pub fn Mistake.expected(line: Size, what: Str, found: Str) -> Mistake {
  instead = if found.is_empty() { "the line ends" } else { "found '{found}'" }
  Mistake { line, message: "expected {what}, but {instead}" }
}
