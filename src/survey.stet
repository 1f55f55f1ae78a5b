// Reads a survey: where each station is, how far it moved, and how well that was measured.
import csv
import ./measurement { Reading, Station }
import ./numbers { Finite, Positive }
import ./sheet

pub type Survey = List<Station> where it.size > 0

pub type NoStations {}

pub NoStations is Shown {
  fn text(self) -> LogLine { "the survey has no stations" }
}

data Row {
  station: Text,
  east: Finite,
  north: Finite,
  move_east: Finite,
  move_north: Finite,
  move_up: Finite,
  sigma_east: Positive,
  sigma_north: Positive,
  sigma_up: Positive,
}

Row is csv.Csv

fn Row.to_station(self) -> Station {
  readings = [
    Reading { movement: @move_east, uncertainty: @sigma_east },
    Reading { movement: @move_north, uncertainty: @sigma_north },
    Reading { movement: @move_up, uncertainty: @sigma_up },
  ]

  Station { name: @station, east: @east, north: @north, readings }
}

const row_kind = sheet.RowKind { noun: "station", column_count: csv.column_names<Row>().size }

pub fn parse(text: Str) -> Survey {
  claim if succeeds { sheet.is_read_whole(text, result.size, row_commas: 8) }

  rows = sheet.decode<Row>(text, row_kind)
  Survey.of(rows.map(row => row.to_station())) else fail NoStations {}
}
