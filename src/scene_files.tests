import random
import ./testing/untidy_csv { untidy_sheet }

const header = "scene,point,east,north,look_east,look_north,look_up,move,sigma\n"
const sound = "{header}S,A,0,0,0,0,1,1,1\n"

fn complaint(text: Str) -> Text {
  _ = gather([parse(text)]) catch e { return "{e}" }
  "accepted"
}

test "columns are found by name, others are ignored, and a look is used as given" {
  [row] = parse("""
    sigma,move,note,look_up,look_north,look_east,north,east,point,scene
    8,5e-3,moved, 0.78 ,-0.11,-0.61,2,1,A1,ascending
    """)
    else panic("there's one row")

  reading = Reading { movement: 0.005, uncertainty: 8.0 }
  expect row.scene == "ascending"
  expect row.to_point()
    == Point { name: "A1", east: 1.0, north: 2.0, look: [-0.61, -0.11, 0.78], reading }
}

test "no number may be missing or anything but finite" {
  var cells: List<Text> = ["S", "B", "1", "1", "0", "0", "1", "1", "1"]
  cells[each(2..9)] = each("", "nan", "inf", "-inf", "1e999", "1 2", "2mm")
  expect complaint("{sound}{cells.join(",")}").ends_with("on line 3")
}

test "one damaged row spoils the file, and its line is named" {
  row = each(
    "S,B,1,1,0,0,1,1,0",
    "S,B,1,1,0,0,1,1,-1",
    "S,B,1,1,0,0,1,1",
    "S,B,1,1,0,0,1,1,1,1",
    "\"S,B,1,1,0,0,1,1,1",
  )

  expect complaint("{sound}{row}\n").contains("line 3")
}

test "blank rows and extra columns change no point, and hide no damage" (seed: u32) {
  var rng = random.new(seed)
  rows = [header.trim(), "S,A,1,2,0,0,1,3,4", "T,,4,3,1,0,0,2,1"]
  expect parse(untidy_sheet(edit rng, rows).text) == parse(rows.join("\n"))

  damaged = untidy_sheet(edit rng, rows + [" ,B,1,2,0,0,1,3,4"])
  expect complaint(damaged.text) == "scene: can't be blank, on line {damaged.lines[3]}"
}

expect complaint("{header.trim()},move\n") == "two columns have the same name, on line 1"

test "a scene's name can't be blank" {
  name = each("", "  ", "\" \"", "\t", "\u{a0}")
  expect complaint("{sound}{name},B,1,1,0,0,1,1,1") == "scene: can't be blank, on line 3"
}

test "a look's length may be from 0.99 to 1.01" {
  look = each("0,0,0.99", "0,0,1.01", "0.594,0,0.792", "0,0.606,0.808", "0.01,0.7,0.7", "1,0,0")
  expect complaint("{sound}S,B,1,1,{look},1,1") == "accepted"
}

test "a look whose length is outside 0.99 to 1.01 is refused" {
  look = each("0,0,0.989999", "0,0,1.010001", "0,0,0", "0.6,0.6,0.6", "1e200,0,0")
  expect complaint("{sound}S,B,1,1,{look},1,1")
    == "the look's length must be from 0.99 to 1.01, on line 3"
}

test "with any look that's accepted, rising ground never reads as sinking" (seed: u32) {
  var rng = random.new(seed)
  heading = 7.0 * rng.float()
  up = each(1.0, -1.0) * each(rng.float(), 1e-300, 0.0, 1.0)
  across = (1.0 - up * up).sqrt()
  look = [across * heading.sin(), across * heading.cos(), up]
  answer = complaint("{sound}S,B,1,1,{look[0]},{look[1]},{look[2]},1,1")
  if model.dot(look, [0.0, 0.0, 1.0]) >= 0.0 {
    expect answer == "accepted"
  } else {
    expect answer.ends_with("a look points from the ground toward the satellite, on line 3")
  }
}

expect complaint("{sound}S,B,1,1,-1,0,-0.0,1,1") == "accepted"

test "two stray quotes can't swallow a point" {
  noted = header.replace("\n", ",note\n")
  expect complaint("{noted}S,A,0,0,0,0,1,1,1,gps\nS,B,1,0,0,0,1,1,1,\"\nS,C,2,0,0,0,1,1,1,\"\n")
    == "a quote takes in what looks like another point, on line 3"
  expect complaint("{sound}\",B,1,0,0,0,1,1,1\n\",C,2,0,0,0,1,1,1\n")
    == "a quote takes in what looks like another point, on line 3"
}

expect complaint("{header}{each("", "\n,,,,,,,,\n")}") == "the file has no points"
expect complaint("") == "scene: there's no column with this name, on line 1"
expect complaint(header.replace("look_up", "up")).contains("look_up")

test "a scene needs a second place or a second look" {
  message = "scene S tells nothing, since all of its points share one place and look"
  expect complaint(sound) == message
  expect complaint("{sound}S,B,-0,0.0,0,0,1,7,3") == message
  expect complaint("{sound}s,B,1,1,0,0,1,1,1\ns,C,2,1,0,0,1,1,1") == message
  expect complaint("{sound}S,A,{each("1,0,0,0,1", "0,1,0,0,1", "0,0,1,0,0")},1,1") == "accepted"
}

type SceneNumber = Int where 0 <= it <= 2

test "every point is in its own scene, in order, whatever spaces are around the name" (
  drawn: List<(SceneNumber, Finite, Positive)>,
) {
  entries = drawn + [(2, 1.0, 1.0)] + drawn + [(2, 1.0, 1.0)]
  ending = each("\n", "\r\n", "\n\n", "\n,,,,,,,,\n")
  var text = "{each("", "\u{feff}")}{header}", expected = Map<Text, List<Point>>()
  for at, (number, movement, uncertainty) in entries {
    name = "track {number}"
    cell = [name, " {name}\t", "\" {name} \""][at % 3]
    text += "{cell},P,{at},0,0,0,1,{movement},{uncertainty}{ending}"
    reading = Reading { movement, uncertainty }
    expected.get_or_insert(name, [])
      .push(Point { name: "P", east: F64(at), north: 0.0, look: [0.0, 0.0, 1.0], reading })
  }

  scenes = gather([parse(text)])
  expect scenes.map(scene => scene.name) == expected.keys()
  expect scenes.map(scene => scene.points) == expected.values()
}
