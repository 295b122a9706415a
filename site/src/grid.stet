// The grid of every chart, with a row for each shape and a column for each vowel.
import ./sounds { Consonant, Syllable, Vowel }

// The last row is the silent shape's. A theory's shapes are saved in this order.
pub const rows: List<Consonant?> = [:p, :t, :k, :m, :n, :s, none]

// The first column is for a consonant with no vowel.
pub const columns: List<Vowel?> = [none, :a, :i, :o, :u]

// All 35 places, row by row.
pub const places = rows.flat_map(consonant => columns.map(vowel => Syllable { consonant, vowel }))

// The 34 that a chart shows.
pub const cells = places.filter(place => is_cell(place))

// The silent shape is never written alone.
pub fn is_cell(place: Syllable) -> Bool { place.consonant is not none or place.vowel is not none }

// Any syllable that a word can have is among the cells.
pub proof fn cells_are_complete(syllable: Syllable) {
  claim cells.has(syllable) == (syllable.consonant is not none or syllable.vowel is not none)
}

pub fn row_of(consonant: Consonant?) -> Int {
  claim rows.get(result) == some(consonant)

  if consonant is some(it) { Int(it) } else { Consonant.all.size }
}

pub fn place_of(syllable: Syllable) -> Int {
  claim places.get(result) == syllable

  column = if syllable.vowel is some(vowel) { Int(vowel) + 1 } else { 0 }
  row_of(syllable.consonant) * columns.size + column
}

expect cells.size == 34 and Set.of(cells).size == 34
