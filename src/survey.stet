// Reads a survey: where each station is, how far it moved, and how well that was measured.
import csv

pub type Finite = F64 where it.is_finite(), "must be a finite number"
pub type Positive = F64 where it > 0.0 and it.is_finite(), "must be above zero"

// One component of a station's movement. The uncertainty is one standard deviation.
pub data Reading { movement: Finite, uncertainty: Positive }

// The readings are eastward, northward and upward, in that order.
pub data Station { name: Text, east: Finite, north: Finite, readings: [Reading; 3] }

pub type Survey = List<Station> where it.size > 0

pub type NoStations {}

pub NoStations is Shown {
  fn text(self) -> LogLine { "the survey has no stations" }
}

data Row {
  station: Text,
  east: Finite,
  north: Finite,
  move_east: Finite,
  move_north: Finite,
  move_up: Finite,
  sigma_east: Positive,
  sigma_north: Positive,
  sigma_up: Positive,
}

Row is csv.Csv

fn Row.to_station(self) -> Station {
  readings = [
    Reading { movement: @move_east, uncertainty: @sigma_east },
    Reading { movement: @move_north, uncertainty: @sigma_north },
    Reading { movement: @move_up, uncertainty: @sigma_up },
  ]

  Station { name: @station, east: @east, north: @north, readings }
}

pub fn parse(text: Str) -> Survey {
  rows = csv.decode<Row>(text, ',', csv.RecordOptions { trim_cells: true })
  Survey.of(rows.map(row => row.to_station())) else fail NoStations {}
}
