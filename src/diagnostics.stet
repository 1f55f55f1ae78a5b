// The parts of a report that help the user judge a verdict.
part of report

fn search_summary(searches: [Search]) -> Text {
  endings: List<(Int, Text)> = [
    (searches.count(search => search is :finished(_)), "finished"),
    (searches.count(search => search is :out_of_steps(_)), "ran out of steps (see --max-steps)"),
    (searches.count(search => search is :stalled(_)), "stalled"),
    (searches.count(search => search is :overflowed), "overflowed (check the units)"),
  ]

  counts = endings.filter(ending => ending.0 > 0).map(((count, ending)) => "{count} {ending}")
  "Searches: {counts.join(", ")}.\n"
}

// Unfinished searches aren't rivals, but these ones might have become rivals.
fn Report.unfinished_warning(self, best: Fit) -> Text {
  count = @findings.searches.count(search => {
    search.unfinished_fit() is some(fit)
      and is_within_margin(fit, best, @inversion.margin)
      and not is_same(best, fit)
  })

  if count == 0 { return "" }
  searches = count.with_noun("unfinished search", "unfinished searches")
  "Warning: {searches} stopped elsewhere with a misfit low enough to rival the best.\n"
}

fn fit_quality(best: Fit, figure: Int) -> Text {
  if figure <= 0 {
    return "Warning: there are too few measurements to test the model.\n"
  }

  var text = "Noise alone would give a misfit of about {figure}.\n"
  if best.misfit > largest_likely_misfit(figure) {
    text += "Warning: the best misfit is far above that. Check the model, bounds and uncertainties.\n"
  }

  text
}

const worst_station_count = 3

fn worst_stations(problem: Problem, source: Source) -> Text {
  ranked = problem.stations.sorted_by(station => -problem.misfit_at(station, source))
  var rows: List<List<Text>> = [["station", "east", "north", "up"]]
  for station in ranked.first_items(worst_station_count) {
    var row: List<Text> = [station.name]
    for error in problem.errors_at(station, source) { row.push(fixed(error, 2)) }
    rows.push(row)
  }

  "Stations that fit worst, as (predicted - measured) / uncertainty:\n"
    + unicode.format_table(rows, [:left, :right, :right, :right])
}

fn scene_table(problem: Problem, source: Source) -> Text {
  var rows: List<List<Text>> = [["scene", "points", "offset", "misfit", "worst point", "error"]]
  for scene in problem.scenes { rows.push(scene_row(problem, scene, source)) }
  "Scenes, with each worst point's (predicted - measured) / uncertainty:\n"
    + unicode.format_table(rows, [:left, :right, :right, :right, :left, :right])
}

fn scene_row(problem: Problem, scene: Scene, source: Source) -> List<Text> {
  mean = problem.mean_movement(scene, source)
  errors = scene.points.map(point => fixed(problem.point_error(scene, point, source, mean), 2))

  // Errors are compared as they're shown, so that rounding error doesn't choose the worst point.
  worst = errors.find_max_by(error => (error.to_float() else panic("it's a number")).abs())
    else panic("a scene has a point")

  [
    scene.name,
    "{scene.points.size}",
    number(problem.offset(scene, source)),
    number(problem.scene_misfit(scene, source)),
    scene.points[worst].name,
    errors[worst],
  ]
}
