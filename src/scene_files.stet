// Reads scenes files, and gathers their rows into scenes.
import csv
import unicode
import ./measurement { Reading }
import ./model { Triple, length }
import ./numbers { Finite, Positive }
import ./scene { Point, Scene }
import ./sheet

pub type NoPoints {}

pub NoPoints is Shown {
  fn text(self) -> LogLine { "the file has no points" }
}

pub data UselessScene { name: Text }

pub UselessScene is Shown {
  fn text(self) -> LogLine {
    "scene {@name} tells nothing, since all of its points share one place and look"
  }
}

pub type SceneName = Text where not unicode.trim(it).is_empty(), "can't be blank"

// A look from the satellite would turn swelling into shrinking, with the same misfit.
pub type LookUp = F64
  where it.is_finite(), "must be a finite number",
    it >= 0.0, "can't be below zero, since a look points from the ground toward the satellite"

pub data Row {
  scene: SceneName,
  point: Text,
  east: Finite,
  north: Finite,
  look_east: Finite,
  look_north: Finite,
  look_up: LookUp,
  move: Finite,
  sigma: Positive,
} where is_unit([look_east, look_north, look_up]), "the look's length must be from 0.99 to 1.01"

Row is csv.Csv

// The slack lets in a look that's exactly on a limit in decimal, however it rounds.
fn is_unit(look: Triple) -> Bool { 0.99 - 1e-15 <= length(look) <= 1.01 + 1e-15 }

fn Row.scene_name(self) -> Text { unicode.trim(@scene) }

fn Row.to_point(self) -> Point {
  Point {
    name: @point,
    east: @east,
    north: @north,
    look: [@look_east, @look_north, @look_up],
    reading: Reading { movement: @move, uncertainty: @sigma },
  }
}

const row_kind = sheet.RowKind { noun: "point", column_count: csv.column_names<Row>().size }

pub fn parse(text: Str) -> List<Row> {
  claim if succeeds { sheet.is_read_whole(text, result.size, row_commas: 8) }

  rows = sheet.decode<Row>(text, row_kind)
  if rows.is_empty() { fail NoPoints {} }
  rows
}

// Takes each file's rows, and returns the scenes in order of first appearance.
pub fn gather(files: [List<Row>]) -> List<Scene> {
  spec rows = files.flat_map(file => file)

  // Each row is a point of the one scene that has its name, and a scene has no other points.
  claim if succeeds {
    every row in rows {
      any scene in result { scene.name == row.scene_name() }
    }
  }

  claim if succeeds {
    every later in 0..result.size {
      every earlier in 0..later { result[earlier].name != result[later].name }
    }
  }

  claim if succeeds {
    every scene in result {
      named = rows.filter(row => row.scene_name() == scene.name)
      identical(scene.points, named.map(row => row.to_point()))
    }
  }

  groups = files.flat_map(file => file).group_by(row => row.scene_name()).entry_list()
  scenes = groups.map(group => Scene(group.key, group.value.map(row => row.to_point())))
  if scenes.first_where(scene => scene.tells_nothing()) is some(useless) {
    fail UselessScene { name: useless.name }
  }

  scenes
}
