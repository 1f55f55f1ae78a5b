const header = "station,east,north,move_east,move_north,move_up,sigma_east,sigma_north,sigma_up\n"

fn complaint(text: Str) -> Text {
  _ = parse(text) catch e { return "{e}" }
  "accepted"
}

test "columns are found by name, and others are ignored" {
  stations = parse("""
    sigma_up,sigma_north,sigma_east,note,move_up,move_north,move_east,north,east,station
    8,7,6,rebuilt,5e-3, -4 ,3,2,1,RIM
    """)

  readings = [
    Reading { movement: 3.0, uncertainty: 6.0 },
    Reading { movement: -4.0, uncertainty: 7.0 },
    Reading { movement: 0.005, uncertainty: 8.0 },
  ]

  expect stations == [Station { name: "RIM", east: 1.0, north: 2.0, readings }]
}

test "an uncertainty has to be above zero" {
  expect complaint("{header}A,0,0,1,1,1,1,{each("0", "-1")},1")
    == "sigma_north: must be above zero, on line 2"
}

test "one damaged row spoils the survey, and its line is named" {
  row = each(
    "B,0,0,1,1,nan,1,1,1",
    "B,0,0,1,1,inf,1,1,1",
    "B,0,0,1,1,1e999,1,1,1",
    "B,0,0,1,1,,1,1,1",
    "B,0,0,1,1,1,1,1",
    "B,0,0,1,1,1,1,1,1,1",
    "\"B,0,0,1,1,1,1,1,1",
  )

  expect complaint("{header}A,0,0,1,1,1,1,1,1\n{row}\n").contains("line 3")
}

expect complaint(header) == "the survey has no stations"
expect complaint("") == "station: there's no column with this name, on line 1"
expect complaint("station,east,north\nA,0,0").contains("move_east")
expect complaint("{header.replace(",", ", ")}A, 0, 0, 1, 1, 1, 1, 1, 1") == "accepted"
