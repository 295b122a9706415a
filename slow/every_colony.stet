// Generates the script at every address, which takes about four minutes on four cores. It shows
// that the generator always ends, that no script fails its check, and that none has changed.
// Run it after touching the generator: `stet run slow/every_colony.stet`.
import fnv
import parallel
import /site/src/colony { Colony, Species, colonies_per_species }
import /site/src/sounds { Consonant, Syllable, Vowel, letters }

// These come from the page as it was first built, and are never to be recorded again.
table recorded(species: Species) -> Str {
  :garden     => "d28ade2d"
  :wood       => "95897494"
  :leafcutter => "90773dc9"
  :weaver     => "2cd18bf9"
}

fn fingerprint(colony: Colony) -> Text {
  script = colony.script()
  vanishing = script.vanishing.map(vowel => vowel.name).join("")
  var text = "{letters(colony.name())} {script.direction.name} {vanishing}\n"
  for row in 0..=Consonant.all.size {
    for column in 0..=Vowel.all.size {
      syllable = Syllable { consonant: Consonant.all.get(row), vowel: Vowel.all.get(column) }
      text.add("{script.sign(syllable).description()}\n")
    }
  }

  fnv.hash_32(text).hex(8)
}

fn main() -> u8 {
  var status: u8 = 0
  for species in Species.all {
    prints = parallel.filled_by(colonies_per_species, at => fingerprint(Colony {
      species,
      number: at + 1,
    }))

    found = fnv.hash_32(prints.join("")).hex(8)
    if found == recorded(species) {
      Console.print("{species.title}: all {prints.size} scripts are as they were")
    } else {
      Console.print("{species.title}: CHANGED from {recorded(species)} to {found}")
      status = 1
    }
  }

  status
}
