// Reads a survey: where each station is, how far it moved, and how well that was measured.
import csv
import ./measurement { Reading, Station }
import ./numbers { Finite, Positive }
import ./sheet

pub type Survey = List<Station> where it.size > 0

pub type NoStations {}

pub NoStations is Shown {
  fn text(self) -> LogLine { "the survey has no stations" }
}

pub data HiddenStation { line: Int }

pub HiddenStation is Shown {
  fn text(self) -> LogLine {
    "a quote takes in what looks like another station, on line {@line}"
  }
}

data Row {
  station: Text,
  east: Finite,
  north: Finite,
  move_east: Finite,
  move_north: Finite,
  move_up: Finite,
  sigma_east: Positive,
  sigma_north: Positive,
  sigma_up: Positive,
}

Row is csv.Csv

fn Row.to_station(self) -> Station {
  readings = [
    Reading { movement: @move_east, uncertainty: @sigma_east },
    Reading { movement: @move_north, uncertainty: @sigma_north },
    Reading { movement: @move_up, uncertainty: @sigma_up },
  ]

  Station { name: @station, east: @east, north: @north, readings }
}

// Each row after the header gives one record, unless it's blank.
pub spec fn is_read_whole(text: Str, record_count: Int) -> Bool {
  file = csv.without_bom(text, true)
  record_count == sheet.filled_count(file) - 1 and hides_no_station(csv.table_of(file, ','))
}

pub fn parse(text: Str) -> Survey {
  claim if succeeds { is_read_whole(text, result.size) }

  rows = sheet.decode<Row>(text)
  refuse_hidden_stations(text)
  Survey.of(rows.map(row => row.to_station())) else fail NoStations {}
}

// Two stray quotes, such as ditto marks in a column of notes, make valid CSV in which two stations
// are one row. The cell between them then has a line break, and a whole station's commas.
const commas_per_station = 8

pub spec fn could_hide_a_station(cell: [u8]) -> Bool {
  cell.has('\n') and cell.count(byte => byte == ',') >= 8
}

pub spec fn hides_no_station(rows: [List<List<u8>>]) -> Bool {
  every row in rows {
    every cell in row { not could_hide_a_station(cell) }
  }
}

pub fn refuse_hidden_stations(text: Str) {
  spec all_rows = csv.table_of(csv.without_bom(text, true), ',')
  claim if succeeds { hides_no_station(all_rows) }

  var reader = csv.reader(text, ',')
  while reader.next() {
    invariant reader.separator_byte() == ',' and not reader.is_exact()
    invariant if hides_no_station(csv.table_of(reader.remaining(), ',')) {
      hides_no_station(all_rows)
    }

    if reader.row.any(
      cell => cell.has('\n') and cell.bytes.count(byte => byte == ',') >= commas_per_station
    ) {
      fail HiddenStation { line: reader.line }
    }
  }
}
