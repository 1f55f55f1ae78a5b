import random
import ./fit { Misfit }
import ./measurement { Reading }
import ./multistart { Effort, default_effort }
import ./scene { Point, Scene }
import ./testing/drawn { with_noise }
import ./testing/made_up {
  chamber, exact_scene, exact_survey, fit_at, network, roomy, scene_alone, with_readings,
}
import ./verdict { Verdict }

fn report_on(take problem: Problem, take verdict: Verdict, take searches: List<Search>) -> Report {
  Report {
    inversion: Inversion { problem, bounds: roomy, effort: default_effort, margin: 4.0 },
    findings: Findings { searches, verdict },
  }
}

fn render(take verdict: Verdict, take searches: List<Search>) -> Text {
  report_on(exact_survey(chamber, network), verdict, searches).render()
}

expect coordinate(4_150_003.26, 2500.0) == "4150003.3"
expect coordinate(4150.00326, 2.5) == "4150.0033"
expect coordinate(-0.001, 2500.0) == "0.0"
expect number(-0.0) == "0"

test explain {
  :fixed(:depth)    => "--depth fixes the depth"
  :on_bound(:north) => "the fit rests on a bound of --north"
  :singular         => "some change of the source leaves the predictions all but unchanged"
  :depth_unresolved => "the depth's standard deviation would exceed the depth itself"
  :place_unresolved => "the source could lie well to one side, at quite another depth"
}

test "a refusal shows each rival, and no place for one with no volume change" {
  var nothing = fit_at(0.0, 12.5)
  nothing.source.volume = 0.0
  rivals = [
    Solution { fit: fit_at(-900.0, 10.0), searches: 7 },
    Solution { fit: nothing, searches: 2 },
  ]
  expect render(:ambiguous(rivals), List.filled(9, Search.finished(nothing))) == """
    Refused: 2 distinct solutions are within 4 of the best misfit.

      east   north   depth  volume change  misfit  searches
    -900.0  -200.0  2500.0          2e+06      10         7
       any     any     any              0    12.5         2

    Noise alone would give a misfit of about 14.
    Searches: 9 finished.

    """
}

test "an outdone solution isn't shown, but how each search ended is" {
  fit = fit_at(0.0, 12.5)
  searches: List<Search> = [:finished(fit), :out_of_steps(fit), :stalled(fit_at(900.0, 1.0))]
  expect render(:outdone(Solution { fit, searches: 1 }), searches) == """
    No answer: an unfinished search beats the best solution's misfit of 12.5.

    Searches: 1 finished, 1 ran out of steps (see --max-steps), 1 stalled.

    """
}

expect render(:nothing_finished, [:overflowed]).contains("1 overflowed (check the units)")

test "an accepted fit warns of an unfinished search that came close" {
  accepted = Verdict.accepted(Solution { fit: fit_at(0.0, 10.0), searches: 1 }, none)
  expect render(accepted, [:stalled(fit_at(900.0, 14.0))]).contains("Warning: 1 unfinished search ")
  harmless = each(fit_at(900.0, 14.1), fit_at(0.1, 10.1))
  expect not render(accepted, [:stalled(harmless)]).contains("Warning")
}

// Tables give 36.12 as the 99.9th percentile for 14 degrees of freedom.
test "a misfit that noise can't explain gets a warning" {
  misfit = each(35.5, 36.7)
  text = render(:accepted(Solution { fit: fit_at(0.0, misfit), searches: 1 }, none), [])
  expect text.contains("far above") == (misfit > 36.12)
}

test "the noise figure is shown if it's above zero, and otherwise there's a warning" {
  figure = each(-3..15)
  expect fit_quality(fit_at(0.0, 1.0), figure)
    == if figure > 0 {
      "Noise alone would give a misfit of about {figure}.\n"
    } else {
      "Warning: there are too few measurements to test the model.\n"
    }
}

test "a refusal's warning goes by its best rival" {
  rivals = [fit_at(0.0, 35.0), fit_at(900.0, 38.0)].map(fit => Solution { fit, searches: 1 })
  expect not render(:ambiguous(rivals), []).contains("Warning")
}

test "the station that fits worst is listed first" {
  var problem = exact_survey(chamber, network)
  problem.stations[3].name = "BUMPED"
  problem.stations[3].readings[2].movement += 0.01
  text = worst_stations(problem, chamber)
  expect text.lines()[2].words().list() == ["BUMPED", "0.00", "0.00", "-5.00"]
}

test "of the points whose errors look equal in size, the first is the worst" {
  (moves, expected) = each(
    ([0.0, 1.231, -1.234, 0.003], "1/0 -1.23"),
    ([0.0, -1.231, 1.234, -0.003], "1/0 1.23"),
    ([0.0, 1.234, -1.236, 0.002], "2/0 1.24"),
    ([0.001, -0.004, 0.003, 0.0], "0/0 0.00"),
    ([9.0, -10.0, 1.0, 0.0], "1/0 10.00"),
  )

  places = List.filled_by(4, at => (F64(at), 0.0))
  scene = with_readings(exact_scene(chamber, places), (at, _) => {
    Reading { movement: moves[at], uncertainty: 1.0 }
  })

  row = scene_row(scene_alone(scene), scene, Source { ..chamber, volume: 0.0 })
  expect row[4..].join(" ") == expected
}

test "only an accepted report has the table of scenes" {
  best = Solution { fit: fit_at(0.0, 1.0), searches: 1 }
  verdict = each(Verdict.accepted(best, best), :ambiguous([best, best]), :outdone(best))
  text = report_on(scene_alone(exact_scene(chamber, network)), verdict, []).render()
  expect text.contains("Scenes, with") == (verdict is :accepted(_, _))
  expect not text.contains("Stations")
}

test "no numbers are so extreme that the report has one that isn't finite" (
  problem: Problem,
  bounds: Bounds,
  margin: Misfit,
  rescale: Bool,
) {
  var unnamed = copy problem
  for edit station in unnamed.stations { station.name = "A" }
  for edit scene in unnamed.scenes {
    scene = Scene("S", scene.points.map(point => Point { ..point, name: "A" }))
  }

  effort = Effort { starts: 2, max_steps: 30, seed: 1 }
  inversion = Inversion { problem: unnamed, bounds, effort, margin }
  text = Report { inversion, findings: inversion.run(), rescale }.render().lower_ascii()
  expect not text.contains("nan") and not text.contains("inf")
}

// Returns whether the true depth is within two of the deviations that the report shows.
fn covers_true_depth(report: Report, best: Fit) -> Bool {
  shown = report.covariance_section(best).lines()[0].words().last() else panic("it has words")
  deviation = shown.to_float() else panic("it's a number")
  (best.source.depth - chamber.depth).abs() <= 2.0 * deviation
}

// Theory gives 49.5% as stated, and 94.1% rescaled, by Student's t with 20 degrees of freedom.
test "sigmas that are a third of the noise mislead half the time, unless rescaled" {
  var rng = random.new(7), as_stated = 0, rescaled = 0
  exact = exact_survey(chamber, network + [(-5200.0, -4100.0), (300.0, 3600.0)], 0.0005)
  for _ in 0..2000 {
    problem = with_noise(edit rng, exact, sigmas: 3.0)
    :finished(best) = descent.descend(problem, roomy, chamber, 200) else panic("it didn't finish")
    report = report_on(problem, :accepted(Solution { fit: best, searches: 1 }, none), [])
    as_stated += Int(covers_true_depth(report, best))
    rescaled += Int(covers_true_depth(Report { ..report, rescale: true }, best))
  }

  // These allow three standard errors.
  expect 923 <= as_stated <= 1057
  expect 1850 <= rescaled <= 1914
}
