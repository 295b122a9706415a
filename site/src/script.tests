import ./sounds { letters, parse }
import ./strokes { Stroke }

// Here p, t, k and m are the four spokes, and a, i, o and u are the first four marks.
fn plain_sign(syllable: Syllable) -> Sign {
  body = syllable.consonant.map(consonant => Stroke.all[Int(consonant)]) else Stroke.left_floor
  vowel = syllable.vowel else return Sign([body])
  Sign([body, Stroke.all[Int(Stroke.left_accent) + Int(vowel)]])
}

fn plain_script(vanishing: List<Vowel>, direction: Direction = :left_to_right) -> Script {
  Script.checked(plain_sign, vanishing, direction) else panic("the plain signs all differ")
}

const pi = Sign([:top_spoke, :ring_above])
const ta = Sign([:right_spoke, :left_accent])
const bare_t = Sign([:right_spoke])
const lone_a = Sign([:left_floor, :left_accent])

expect plain_script([]).spell(parse("pita")) == [pi, ta]
expect plain_script([]).spell(parse("apit")) == [lone_a, pi, bare_t]
expect plain_script([], direction: :right_to_left).spell(parse("pita")) == [ta, pi]
expect plain_script([:a]).spell([]).is_empty()

test "a vowel vanishes only at the end of a word, after a consonant" {
  expect plain_script([:a]).spell(parse("tata")) == [ta, bare_t]
  expect plain_script([:a]).spell(parse("tapi")) == [ta, pi]
  expect plain_script([:a]).spell(parse("pia")) == [pi, lone_a]
  expect plain_script([:a], direction: :right_to_left).spell(parse("tata")) == [bare_t, ta]
}

test "a gloss puts a vowel in parentheses only where it vanished" {
  expect plain_script([:a]).glosses(parse("tata")) == ["ta", "t(a)"]
  expect plain_script([:o]).glosses(parse("tata")) == ["ta", "ta"]
  expect plain_script([:a]).glosses(parse("pia")) == ["pi", "a"]
  expect plain_script([:a]).glosses(parse("pit")) == ["pi", "t"]
  expect plain_script([:a], direction: :right_to_left).glosses(parse("pita")) == ["t(a)", "pi"]
}

test "a bare consonant at the end may hide any vanishing vowel, or none" {
  script = plain_script([:a, :u])
  word = parse(each("pit", "pita", "pitu"))
  expect script.readings(word).map(reading => letters(reading)) == ["pit", "pita", "pitu"]
  expect script.allows([pi, bare_t], word)
  expect not script.allows([pi, bare_t], parse("pito"))
  expect script.readings(parse("pito")) == [parse("pito")]
}

test "a script in which two syllables share a sign is refused" {
  su = Syllable { consonant: :s, vowel: :u }
  script = Script.checked(it => if it == su { pi } else { plain_sign(it) }, [], :left_to_right)
  expect script is none
}

test "a script in which a sign has no strokes is refused" {
  su = Syllable { consonant: :s, vowel: :u }
  expect Script.checked(
    it => if it == su { Sign.blank() } else { plain_sign(it) },
    [],
    :left_to_right,
  ) is none
}
