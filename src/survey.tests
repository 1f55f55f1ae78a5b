import random
import ./testing/untidy_csv { untidy_sheet }

const header = "station,east,north,move_east,move_north,move_up,sigma_east,sigma_north,sigma_up\n"

fn complaint(text: Str) -> Text {
  _ = parse(text) catch e { return "{e}" }
  "accepted"
}

test "columns are found by name, and others are ignored" {
  stations = parse("""
    sigma_up,sigma_north,sigma_east,note,move_up,move_north,move_east,north,east,station
    8,7,6,rebuilt,5e-3, -4 ,3,2,1,RIM
    """)

  readings = [
    Reading { movement: 3.0, uncertainty: 6.0 },
    Reading { movement: -4.0, uncertainty: 7.0 },
    Reading { movement: 0.005, uncertainty: 8.0 },
  ]

  expect stations == [Station { name: "RIM", east: 1.0, north: 2.0, readings }]
}

test "an uncertainty has to be above zero" {
  expect complaint("{header}A,0,0,1,1,1,1,{each("0", "-1")},1")
    == "sigma_north: must be above zero, on line 2"
}

test "one damaged row spoils the survey, and its line is named" {
  row = each(
    "B,0,0,1,1,nan,1,1,1",
    "B,0,0,1,1,inf,1,1,1",
    "B,0,0,1,1,1e999,1,1,1",
    "B,0,0,1,1,,1,1,1",
    "B,0,0,1,1,1,1,1",
    "B,0,0,1,1,1,1,1,1,1",
    "\"B,0,0,1,1,1,1,1,1",
  )

  expect complaint("{header}A,0,0,1,1,1,1,1,1\n{row}\n").contains("line 3")
}

const noted_header = header.replace("\n", ",note\n")

test "two stray quotes can't swallow a station" {
  numbers = "0,0,1,1,1,1,1,1"
  message = "a quote takes in what looks like another station, on line"
  expect complaint("{noted_header}A,{numbers},gps\nB,{numbers},\"\nC,{numbers},\"\n")
    == "{message} 3"
  expect complaint("{header}\",{numbers}\r\n\",{numbers}\r\n") == "{message} 2"
  expect complaint("{header.trim()},\"\nA,{numbers},\"\nB,{numbers},gps") == "{message} 1"
}

test "a quoted note may have many commas, or several lines" {
  note = each("a,b,c,d,e,f,g,h,i,j", "rebuilt,\nthen moved")
  expect parse("{noted_header}A,0,0,1,1,1,1,1,1,\"{note}\"").size == 1
}

test "a quoted name keeps its line breaks, and the rows after it keep their lines" {
  name = each("A\nB", "A\r\nB", "\n\r")
  rows = "{header}\"{name}\",0,0,1,1,1,1,1,1\n"
  expect parse(rows)[0].name == name
  expect complaint("{rows}C,0,0,1,1,1,1,1,0") == "sigma_up: must be above zero, on line 4"
}

test "a row may be longer than the CSV library's usual limit of 1 MiB" {
  expect parse("{noted_header}A,0,0,1,1,1,1,1,1,{"x".repeat(1_100_000)}").size == 1
}

test "no number may be missing or anything but finite" {
  var cells: List<Text> = List.filled(9, "1")
  cells[each(1..9)] = each("", "nan", "inf", "-inf", "1e999", "1 2", "2mm")
  expect complaint("{header}{cells.join(",")}").ends_with("on line 2")
}

test "every station is read back, in order, repeats included" (first: Row, others: List<Row>) {
  rows = [first] + others + [first]
  ending = each("\n", "\r\n", "\n\n", "\n,,,,,,,,\n")
  var text = "{each("", "\u{feff}")}{header}"
  for row in rows {
    text += "A,{row.east},{row.north},{row.move_east},{row.move_north},{row.move_up},"
    text += "{row.sigma_east},{row.sigma_north},{row.sigma_up}{ending}"
  }

  expect parse(text) == rows.map(row => Row { ..row, station: "A" }.to_station())
}

const tidy_rows = [header.trim(), "A,1,2,3,4,5,6,7,8", ",0,0,0,0,0,1,1,1", "C,8,7,6,5,4,3,2,1"]

test "blank rows and extra columns change no station" (seed: u32) {
  var rng = random.new(seed)
  expect parse(untidy_sheet(edit rng, tidy_rows).text) == parse(tidy_rows.join("\n"))
}

test "blank rows and extra columns hide no damage, and keep its line true" (seed: u32) {
  var rng = random.new(seed)
  (row, message) = each(
    ("D,0,0,0,0,0,1,1,0", "sigma_up: must be above zero"),
    ("D,,,,,,,,", "east: is empty, but must be a number"),
    ("D", "a row has a different number of cells than the header"),
    ("D,0,0,0,0,0,1,1,1,", "a row has a different number of cells than the header"),
  )

  sheet = untidy_sheet(edit rng, tidy_rows + [row])
  expect complaint(sheet.text) == "{message}, on line {sheet.lines[4]}"
}

test "a required column can't be repeated or missing, and the header's line is named" (seed: u32) {
  var rng = random.new(seed)
  name = each(header.trim().split(',').list())
  repeated = untidy_sheet(edit rng, ["{header.trim()},{name}", "A,1,1,1,1,1,1,1,1,1"])
  expect complaint(repeated.text) == "two columns have the same name, on line {repeated.lines[0]}"

  missing =
    untidy_sheet(edit rng, [header.trim().split(',').filter(other => other != name).join(",")])
  expect complaint(missing.text).starts_with("{name}: there's no column with this name")
  expect complaint(missing.text).ends_with("on line {missing.lines[0]}")
}

expect complaint("{header.trim()}, east\nA,1,1,1,1,1,1,1,1,1") == " east: appears twice, on line 2"
expect complaint(header) == "the survey has no stations"
expect complaint("") == "station: there's no column with this name, on line 1"
expect complaint("station,east,north\nA,0,0").contains("move_east")
expect complaint("{header.replace(",", ", ")}A, 0, 0, 1, 1, 1, 1, 1, 1") == "accepted"
