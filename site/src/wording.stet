// Joins choices as a sentence would.
pub fn either(choices: [Text]) -> Text {
  if choices.size < 2 { return choices.join("") }
  "{choices[..choices.size - 1].join(", ")} or {choices[choices.size - 1]}"
}

expect either([]) == ""
expect either(["a"]) == "a"
expect either(["a", "i", "o"]) == "a, i or o"
