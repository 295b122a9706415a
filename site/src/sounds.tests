expect dotted(parse("kamito")) == "ka·mi·to"
expect dotted(parse("astio")) == "a·s·ti·o"
expect dotted(parse("mmm")) == "m·m·m"
expect letters(parse(" Ka-MI·t ")) == "kamit"
expect letters(parse("patikomu")) == "patikomu"

expect parse("") fails Misheard.silence
expect parse(" - ") fails Misheard.silence
expect parse("kale") fails Misheard.unknown_letter("l")
expect parse("ké") fails Misheard.unknown_letter("é")
expect parse("ptkmn") fails Misheard.too_long
expect parse("patikomus") fails Misheard.too_long
expect parse("pa".repeat(100_000)) fails Misheard.too_long

test "a word that fits is read back from the way it's shown" (word: List<Sound>) {
  if word.is_empty() { return }
  if syllables(word).size <= 4 {
    expect parse(dotted(word)) == word
  } else {
    expect parse(dotted(word)) fails Misheard.too_long
  }
}
