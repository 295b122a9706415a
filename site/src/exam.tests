// A linguist who sees nothing but the signs for five words, and reasons as a player would. This
// shows that each script is regular, and that the ants are patient enough for it to be worked out.
import ./colony { Colony }
import ./sounds { parse }
import ./visit { Visit }

// The first word shows the direction. Each of the others has a bare consonant, and then one vowel
// after a stop, after another consonant, and at the end.
const experiments = ["ppts", "kpamapa", "mpimipi", "npomopo", "npumupu"]

// Each word's signs are in the order that they were spoken.
data Findings { words: List<List<Sign>>, is_reversed: Bool }

fn study(seen: [List<Sign>]) -> Findings {
  is_reversed = seen[0][0] != seen[0][1]
  Findings {
    words: seen.map(signs => if is_reversed { signs.reversed() } else { signs }),
    is_reversed,
  }
}

fn Findings.bare(self, consonant: Consonant) -> Sign {
  match consonant {
    :p => @words[0][0]
    :t => @words[0][2]
    :s => @words[0][3]
    :k => @words[1][0]
    :m => @words[2][0]
    :n => @words[3][0]
  }
}

fn Findings.predict(self, consonant: Consonant, vowel: Vowel, is_last: Bool) -> Sign {
  trial = @words[1 + Int(vowel)]
  if is_last and trial[3] == @bare(:p) { return @bare(consonant) }
  (before, after) = if consonant is :p | :t | :k {
    (@bare(:p), trial[1])
  } else {
    (@bare(:m), trial[2])
  }

  pose = poses(before).find(after.body()) else panic("the vowel changed the shape itself")
  Sign(poses(@bare(consonant))[pose].strokes() + after.strokes().filter(it => it.is_mark()))
}

fn poses(sign: Sign) -> List<Sign> {
  [sign, sign.flipped()].flat_map(side => List.filled_by(4, turns => side.turned(quarters: turns)))
}

fn Findings.write(self, word: [Sound]) -> List<Sign> {
  var signs = List<Sign>()
  for at in 0..word.size by 2 {
    [:consonant(consonant), :vowel(vowel)] = word[at..at + 2] else panic("an odd exam word")
    signs.push(@predict(consonant, vowel, at + 2 == word.size))
  }

  if @is_reversed { signs.reversed() } else { signs }
}

test "five good words are enough to work out every sign of the exam" (colony: Colony) {
  var visit = Visit(colony)
  for word in experiments { visit.play(:dictate(parse(word))) }

  findings = study(visit.dictated[1..].map(word => visit.script.spell(word)))
  visit.play(:sit_exam)
  expect visit.paper.size == 4
  for word in visit.paper {
    expect is_right(visit.script, word, :writing(findings.write(word)))
  }
}
