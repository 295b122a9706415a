// What a player is told when an address didn't open the colony that they were after.
import ./colony { Colony }
import ./sounds { letters }

const longest_quote = 40

pub fn notice(code: Str, opened: Colony) -> Text? {
  // Nobody who gave a code is left at another colony without being told.
  claim (result is none) == (code.is_empty() or Colony.from_code(code) == opened)

  if code.is_empty() or Colony.from_code(code) == opened { return none }

  // The code comes last, where a character that reverses the text after it can't garble the rest.
  here = "the {opened.species.title.lower_ascii()} of {letters(opened.name())}"
  "You’re with {here}, because there’s no such colony as {quoted(code)}"
}

fn quoted(code: Str) -> Text {
  var quote = ""
  for char in code.chars {
    if quote.char_count() == longest_quote { return "“{quote}”…" }
    quote.push_char(char)
  }

  "“{quote}”."
}

expect quoted("é".repeat(40)) == "“{"é".repeat(40)}”."
expect quoted("🐜".repeat(41)) == "“{"🐜".repeat(40)}”…"
