// The grid as a table, with whatever its caller draws in each cell.
import ./grid { columns, is_cell, rows }
import ./sounds { Syllable }

pub view Chart(cell: view(Syllable), ...table) {
  <table ...>
    <thead>
      <tr>
        <td></td>
        for at, vowel in columns key at { <th scope="col"><Label sound={vowel?.name}/></th> }
      </tr>
    </thead>
    <tbody>
      for row, consonant in rows key row {
        <tr>
          <th scope="row"><Label sound={consonant?.name}/></th>
          for column, vowel in columns key column {
            place = Syllable { consonant, vowel }
            <td>
              if is_cell(place) { cell(place) }
            </td>
          }
        </tr>
      }
    </tbody>
  </table>
}

view Label(sound: Str?) {
  if sound is some(letter) { "{letter}" } else { <small>"alone"</small> }
}
