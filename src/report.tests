import random
import ./held_depth { DepthTest }
import ./made_up { chamber, exact_survey, fit_at, network, roomy }
import ./measurement { Reading, Station }
import ./multistart { Effort, search_all }
import ./scene { Point, Scene }
import ./verdict { decide }

fn render(take verdict: Verdict, take searches: List<Search>) -> Text {
  problem = exact_survey(chamber, network)
  Report { problem, bounds: roomy, margin: 4.0, searches, verdict }.render()
}

expect coordinate(4_150_003.26, 2500.0) == "4150003.3"
expect coordinate(4150.00326, 2.5) == "4150.0033"
expect coordinate(-0.001, 2500.0) == "0.0"
expect number(-0.0) == "0"

test explain {
  :fixed(:depth)    => "--depth fixes the depth"
  :on_bound(:north) => "the fit rests on a bound of --north"
  :singular         => "some change of the source leaves the predictions all but unchanged"
  :depth_unresolved => "the depth's standard deviation would exceed the depth itself"
  :place_unresolved => "the source could lie well to one side, at quite another depth"
}

test "a refusal shows each rival, and no place for one with no volume change" {
  var nothing = fit_at(0.0, 12.5)
  nothing.source.volume = 0.0
  rivals = [
    Solution { fit: fit_at(-900.0, 10.0), searches: 7 },
    Solution { fit: nothing, searches: 2 },
  ]
  expect render(:ambiguous(rivals), List.filled(9, Search.finished(nothing))) == """
    Refused: 2 distinct solutions are within 4 of the best misfit.

      east   north   depth  volume change  misfit  searches
    -900.0  -200.0  2500.0          2e+06      10         7
       any     any     any              0    12.5         2

    Noise alone would give a misfit of about 14.
    Searches: 9 finished.

    """
}

test "an outdone solution isn't shown, but how each search ended is" {
  fit = fit_at(0.0, 12.5)
  searches: List<Search> = [:finished(fit), :out_of_steps(fit), :stalled(fit_at(900.0, 1.0))]
  expect render(:outdone(Solution { fit, searches: 1 }), searches) == """
    No answer: an unfinished search beats the best solution's misfit of 12.5.

    Searches: 1 finished, 1 ran out of steps (see --max-steps), 1 stalled.

    """
}

expect render(:nothing_finished, [:overflowed]).contains("1 overflowed (check the units)")

test "an accepted fit warns of an unfinished search that came close" {
  accepted = Verdict.accepted(Solution { fit: fit_at(0.0, 10.0), searches: 1 }, none)
  expect render(accepted, [:stalled(fit_at(900.0, 14.0))]).contains("Warning: 1 unfinished search ")
  harmless = each(fit_at(900.0, 14.1), fit_at(0.1, 10.1))
  expect not render(accepted, [:stalled(harmless)]).contains("Warning")
}

// Tables give 36.12 as the 99.9th percentile for 14 degrees of freedom.
test "a misfit that noise can't explain gets a warning" {
  misfit = each(35.5, 36.7)
  text = render(:accepted(Solution { fit: fit_at(0.0, misfit), searches: 1 }, none), [])
  expect text.contains("far above") == (misfit > 36.12)
}

test "a refusal's warning goes by its best rival" {
  rivals = [fit_at(0.0, 35.0), fit_at(900.0, 38.0)].map(fit => Solution { fit, searches: 1 })
  expect not render(:ambiguous(rivals), []).contains("Warning")
}

test "a lone station only tests the model if two parameters are fixed" {
  problem = exact_survey(chamber, network[..1])
  bounds = Bounds { ..roomy, east: made_up.span(0.0, 0.0) }
  var report = Report { problem, bounds, margin: 4.0, searches: [], verdict: :nothing_finished }
  expect report.fit_quality(fit_at(0.0, 1.0)).starts_with("Warning: there are too few measurements")
  report.bounds.north = made_up.span(-200.0, -200.0)
  expect report.fit_quality(fit_at(0.0, 1.0)) == "Noise alone would give a misfit of about 1.\n"
}

type StationCount = Int where 1 <= it <= 6

test "the fit is judged by the movements that weren't left out" (
  seed: u32,
  stations: StationCount,
) {
  var rng = random.new(seed), used = 0
  var problem = made_up.noisy_survey(edit rng, chamber, stations)
  for edit station in problem.stations {
    for edit reading in station.readings {
      if used == 0 or rng.chance(0.5) {
        used += 1
      } else {
        reading.movement = [reading.movement, 0.0, -9999.0][rng.below(3)]
        reading.uncertainty = 10.0.pow(8.0 + 200.0 * rng.float())
      }
    }
  }

  report = Report { problem, bounds: roomy, margin: 4.0, searches: [], verdict: :nothing_finished }
  expect report.fit_quality(fit_at(0.0, 1.0))
    == if used > 4 {
      "Noise alone would give a misfit of about {used - 4}.\n"
    } else {
      "Warning: there are too few measurements to test the model.\n"
    }
}

test "a movement isn't left out for being zero, or for being less precise than another" {
  var problem = exact_survey(chamber, network[1..])
  problem.stations[0].readings[0] = each(
    Reading { movement: 0.0, uncertainty: 0.002 },
    Reading { movement: 0.03, uncertainty: 1e-9 },
    Reading { movement: -9999.0, uncertainty: 999_999.9 },
  )

  report = Report { problem, bounds: roomy, margin: 4.0, searches: [], verdict: :nothing_finished }
  expect report.measurement_count() == 15
}

test "the station that fits worst is listed first" {
  var problem = exact_survey(chamber, network)
  problem.stations[3].name = "BUMPED"
  problem.stations[3].readings[2].movement += 0.01
  report = Report { problem, bounds: roomy, margin: 4.0, searches: [], verdict: :nothing_finished }
  text = report.worst_stations(chamber)
  expect text.lines()[2].words().list() == ["BUMPED", "0.00", "0.00", "-5.00"]
}

fn report_of(take problem: Problem) -> Report {
  Report { problem, bounds: roomy, margin: 4.0, searches: [], verdict: :nothing_finished }
}

test "each point with a sigma below 1e6 is a measurement, and each offset is a free parameter" {
  (uncertainty, points) = each((1e-12, 12), (0.002, 12), (999_999.9, 12), (1e6, 10), (1e12, 10))
  scene = made_up.with_readings(made_up.exact_scene(chamber, network), (at, reading) => {
    if at == 0 { Reading { ..reading, uncertainty } } else { reading }
  })

  // A point's tiny sigma doesn't leave out the movements of the station above the source.
  var problem = exact_survey(chamber, [(chamber.east, chamber.north)])
  problem.scenes = [scene, scene]
  expect report_of(problem).fit_quality(fit_at(0.0, 1.0))
    == "Noise alone would give a misfit of about {3 + points - 4 - 2}.\n"
}

test "a scene's offset counts unless all of its points are left out" {
  kept = each(0..4)
  scene = made_up.with_readings(made_up.exact_scene(chamber, network), (at, reading) => {
    if at < kept { reading } else { Reading { ..reading, uncertainty: 1e6 } }
  })

  problem = Problem { ..exact_survey(chamber, network), scenes: [scene] }
  expect report_of(problem).freedom() == [14, 14, 15, 16][kept]
}

fn left_out(edit rng: random.Rng) -> Reading {
  Reading {
    movement: [0.0, 0.03, -9999.0, 1e6, -1e30][rng.below(5)],
    uncertainty: [1e6, 1e6 * 10.0.pow(rng.float()), 1e300][rng.below(3)],
  }
}

test "stations, points and scenes with sigmas of 1e6 or more don't change the noise figure" (
  seed: u32,
) {
  var rng = random.new(seed)
  drawn = made_up.noisy_scenes(edit rng, chamber)
  given = made_up.with_sigmas_times(drawn, each(1.0, 1e7))
  var padded = copy given
  for _ in 0..rng.below(3) {
    readings = [left_out(edit rng), left_out(edit rng), left_out(edit rng)]
    padded.stations.push(Station { name: "X", east: 0.0, north: 0.0, readings })
  }

  for scene in given.scenes {
    unused = made_up.with_readings(scene, (_, _) => left_out(edit rng))
    match rng.below(3) {
      0 => padded.scenes.push(unused)
      1 => padded.scenes[0] = Scene("S0", unused.points + padded.scenes[0].points)
      else => {}
    }
  }

  expect report_of(padded).freedom() == report_of(given).freedom()
}

test "five points of one scene are too few to test the model" {
  count = each(5, 6)
  problem = made_up.scene_alone(made_up.exact_scene(chamber, network[..count]))
  expect report_of(problem).fit_quality(fit_at(0.0, 1.0)).contains("too few") == (count == 5)
}

test "of the points whose errors look equal in size, the first is the worst" {
  (moves, expected) = each(
    ([0.0, 1.231, -1.234, 0.003], "1/0 -1.23"),
    ([0.0, -1.231, 1.234, -0.003], "1/0 1.23"),
    ([0.0, 1.234, -1.236, 0.002], "2/0 1.24"),
    ([0.001, -0.004, 0.003, 0.0], "0/0 0.00"),
    ([9.0, -10.0, 1.0, 0.0], "1/0 10.00"),
  )

  places = List.filled_by(4, at => (F64(at), 0.0))
  scene = made_up.with_readings(made_up.exact_scene(chamber, places), (at, _) => {
    Reading { movement: moves[at], uncertainty: 1.0 }
  })

  row = scene_row(made_up.scene_alone(scene), scene, Source { ..chamber, volume: 0.0 })
  expect row[4..].join(" ") == expected
}

test "only an accepted report has the table of scenes" {
  var report = report_of(made_up.scene_alone(made_up.exact_scene(chamber, network)))
  best = Solution { fit: fit_at(0.0, 1.0), searches: 1 }
  report.verdict = each(Verdict.accepted(best, best), :ambiguous([best, best]), :outdone(best))
  expect report.render().contains("Scenes, with") == (report.verdict is :accepted(_, _))
  expect not report.render().contains("Stations")
}

test "no numbers are so extreme that the report has one that isn't finite" (
  problem: Problem,
  bounds: Bounds,
  margin: Misfit,
  rescale: Bool,
) {
  var unnamed = copy problem
  for edit station in unnamed.stations { station.name = "A" }
  for edit scene in unnamed.scenes {
    scene = Scene("S", scene.points.map(point => Point { ..point, name: "A" }))
  }

  effort = Effort { starts: 2, max_steps: 30, seed: 1 }
  searches = search_all(unnamed, bounds, effort)
  verdict = DepthTest { problem: unnamed, bounds, effort, margin }.review(decide(searches, margin))
  report = Report { problem: unnamed, bounds, margin, rescale, searches, verdict }
  text = report.render().lower_ascii()
  expect not text.contains("nan") and not text.contains("inf")
}

// Returns whether the true depth is within two of the deviations that the report shows.
fn covers_true_depth(report: Report, best: Fit) -> Bool {
  shown = report.covariance_section(best).lines()[0].words().last() else panic("it has words")
  deviation = shown.to_float() else panic("it's a number")
  (best.source.depth - chamber.depth).abs() <= 2.0 * deviation
}

// Theory gives 49.5% as stated, and 94.1% rescaled, by Student's t with 20 degrees of freedom.
test "sigmas that are a third of the noise mislead half the time, unless rescaled" {
  var rng = random.new(7), as_stated = 0, rescaled = 0
  for _ in 0..2000 {
    var problem = exact_survey(chamber, network + [(-5200.0, -4100.0), (300.0, 3600.0)], 0.0005)
    for edit station in problem.stations {
      for edit reading in station.readings {
        reading.movement += 3.0 * reading.uncertainty * rng.normal()
      }
    }

    :finished(best) = descent.descend(problem, roomy, chamber, 200) else panic("it didn't finish")
    report = report_of(problem)
    as_stated += Int(covers_true_depth(report, best))
    rescaled += Int(covers_true_depth(Report { ..report, rescale: true }, best))
  }

  // These allow three standard errors.
  expect 923 <= as_stated <= 1057
  expect 1850 <= rescaled <= 1914
}
