// The grid of every syllable, with a row for each consonant and a column for each vowel.
import ./sounds { Consonant, Syllable, Vowel }

pub view Chart(cell: view(Syllable), ...table) {
  <table ...>
    <thead>
      <tr>
        <td></td>
        <th scope="col"><small>"alone"</small></th>
        for vowel in Vowel.all { <th scope="col">{vowel.name}</th> }
      </tr>
    </thead>
    <tbody>
      for consonant in Consonant.all {
        <tr>
          <th scope="row">{consonant.name}</th>
          <td>cell(Syllable { consonant, vowel: none })</td>
          for vowel in Vowel.all { <td>cell(Syllable { consonant, vowel })</td> }
        </tr>
      }
      <tr>
        <th scope="row"><small>"alone"</small></th>
        <td></td>
        for vowel in Vowel.all { <td>cell(Syllable { consonant: none, vowel })</td> }
      </tr>
    </tbody>
  </table>
}
