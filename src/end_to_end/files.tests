// Which files are read, and what's said of those that are refused.
import server/scenarios { write_file }
import ./command { invert, with_tool }
import ./printed { accepted, bad_input }
import ./samples {
  ascending, caldera, descending, header, narrow, radar, scene_header, three_stations,
}

// Adds a row of empty cells before the header, two columns with one name, and two blank lines.
fn untidy(lines: [Str]) -> Text {
  var text = ",,,,,,,,,,\n{lines[0]},flag,flag\n"
  for at, line in lines[1..] {
    if at == 3 { text += " \t\n" }
    text += "{line},ok,ok\n"
  }

  text + "   \n"
}

// Adds a column of notes, in which the second and third rows have a ditto mark.
fn with_ditto_marks(lines: [Str]) -> Text {
  var text = "{lines[0]},note\n"
  for at, line in lines[1..] {
    note = if at is 1 | 2 { "\"" } else { "ok" }
    text += "{line},{note}\n"
  }

  text
}

test "blank rows and repeated extra columns don't change the report" with scenarios {
  with_tool(() => {
    stations = untidy(caldera.lines())
    points = untidy(radar.lines()[..17])
    expect invert(stations, scenes: [points], options: narrow) == accepted("""
      Accepted: no other solution was found within 4 of the best misfit.

       east   north   depth  volume change   misfit  searches
      327.4  -212.5  2591.3    2.04521e+06  32.0716       256

      depth standard deviation        124.534
      volume standard deviation       140968
      depth-volume covariance         1.63965e+07
      depth-volume correlation        0.933993
      extra volume per unit of depth  1057.25

      Stations that fit worst, as (predicted - measured) / uncertainty:
      station   east  north     up
      PASS     -0.54  -0.25  -2.35
      SUMMIT   -1.29  -1.52  -0.82
      LAKE      1.28   1.07  -0.24

      Scenes, with each worst point's (predicted - measured) / uncertainty:
      scene      points      offset   misfit  worst point  error
      ascending      16  -0.0120569  11.1919  A13          -1.49

      Noise alone would give a misfit of about 35.
      Searches: 256 finished.

      """)
  })
}

test "a bad survey is refused" with scenarios {
  with_tool(() => {
    expect invert("{header}A,0,0,0,0,0,1,1,0")
      == bad_input("sigma_up: must be above zero, on line 2")
  })
}

test "sound scenes don't excuse a bad survey" with scenarios {
  with_tool(() => {
    expect invert(header, scenes: [ascending]) == bad_input("the survey has no stations")
  })
}

test "bad scenes are refused, even beside a sound survey and a sound file" with scenarios {
  with_tool(() => {
    for (damaged, message) in [
      (
        ascending.replace("ascending,A7", "acsending,A7"),
        "scene acsending tells nothing, since all of its points share one place and look",
      ),
      (
        ascending.replace("0.78,0.0044", "0.078,0.0044"),
        "2.csv: the look's length must be from 0.99 to 1.01, on line 4",
      ),
      (ascending.replace("0.0122", ""), "2.csv: move: is empty, but must be a number, on line 5"),
      (scene_header, "2.csv: the file has no points"),
    ] {
      expect invert(three_stations, scenes: [descending, damaged]) == bad_input(message)
    }
  })
}

test "looks that are given from the satellite are refused" with scenarios {
  with_tool(() => {
    downward = radar
      .replace("-0.61,-0.11,0.78", "0.61,0.11,-0.78")
      .replace("0.62,-0.11,0.78", "-0.62,0.11,-0.78")

    reason = "can't be below zero, since a look points from the ground toward the satellite"
    expect invert(scenes: [downward]) == bad_input("1.csv: look_up: {reason}, on line 2")
  })
}

test "a scenes file that can't be read is named" with scenarios {
  with_tool(() => {
    expect invert(scenes: [ascending], options: "--scenes lost.csv")
      == bad_input("\"lost.csv\": no such file or folder")

    write_file("latin.csv", concat([ascending, [0xe9], ",B,1,1,0,0,1,1,1\n"]))
    expect invert(options: "--scenes latin.csv")
      == bad_input("latin.csv: the text isn't UTF-8, on line 9")
  })
}

test "ditto marks that would swallow a station or a point are refused" with scenarios {
  with_tool(() => {
    message = "a quote takes in what looks like another"
    expect invert(with_ditto_marks(caldera.lines()), options: narrow)
      == bad_input("{message} station, on line 3")

    expect invert(scenes: [with_ditto_marks(radar.lines()[..9])], options: narrow)
      == bad_input("1.csv: {message} point, on line 3")
  })
}
