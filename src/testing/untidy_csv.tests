// Draws CSV files that are sound, but full of what a reader has to ignore.
import random

// A CSV file, and the line that each of its rows starts on.
pub data Sheet { text: Text, lines: List<Int> }

// Writes these rows, whose first is the header, among blank rows and extra columns of all kinds.
pub fn untidy_sheet(edit rng: random.Rng, rows: [Str]) -> Sheet {
  var table = rows.map(row => row.split(',').map(cell => "{cell}"))
  for _ in 0..rng.below(5) {
    column = rng.below(table[0].size + 1)
    for at in 0..table.size {
      cells = if at == 0 {
        ["flag", " flag", "East", "", " "]
      } else {
        ["ok", "7", "", " ", "\"a,\n \n\"\"b\""]
      }

      // A damaged row may be short.
      table[at].insert(min(column, table[at].size), cells[rng.below(5)])
    }
  }

  ending = if rng.chance(0.5) { "\n" } else { "\r\n" }
  var sheet = Sheet { text: if rng.chance(0.5) { "" } else { "\u{feff}" }, lines: [] }
  for cells in table {
    while rng.chance(0.5) { sheet.text += blank_row(edit rng, cells.size) + ending }
    sheet.lines.push(1 + sheet.text.count("\n"))
    sheet.text += cells.join(",") + ending
  }

  sheet.text += blank_row(edit rng, table[0].size)
  sheet
}

fn blank_row(edit rng: random.Rng, width: Int) -> Text {
  cell_count = [1, 1, 3, width, width + 1][rng.below(5)]
  List.filled_by(cell_count, _ => ["", "", "  ", "\t", " \t", "\"\""][rng.below(6)]).join(",")
}
