// The parts of a report that help the user judge a verdict.
part of report

fn Report.search_summary(self) -> Text {
  endings: List<(Int, Text)> = [
    (@searches.count(search => search is :finished(_)), "finished"),
    (@searches.count(search => search is :out_of_steps(_)), "ran out of steps (see --max-steps)"),
    (@searches.count(search => search is :stalled(_)), "stalled"),
    (@searches.count(search => search is :overflowed), "overflowed (check the units)"),
  ]

  counts = endings.filter(ending => ending.0 > 0).map(((count, ending)) => "{count} {ending}")
  "Searches: {counts.join(", ")}.\n"
}

// Unfinished searches aren't rivals, but these ones might have become rivals.
fn Report.unfinished_warning(self, best: Fit) -> Text {
  count = @searches.count(search => {
    search.unfinished_fit() is some(fit)
      and is_within_margin(fit, best, @margin)
      and not is_same(best, fit)
  })

  if count == 0 { return "" }
  searches = count.with_noun("unfinished search", "unfinished searches")
  "Warning: {searches} stopped elsewhere with a misfit low enough to rival the best.\n"
}

// A movement or a point has been left out if its sigma is this or more, whatever its value.
const left_out_sigma = 1e6

// So has a station's movement whose sigma is over this many times both itself and the survey's
// smallest sigma.
const huge_sigma = 1000.0

fn counted_points(scene: Scene) -> Int {
  scene.points.count(point => point.reading.uncertainty < left_out_sigma)
}

fn Report.measurement_count(self) -> Int {
  var smallest = F64.infinity()
  for station in @problem.stations {
    for reading in station.readings { smallest = min(smallest, reading.uncertainty) }
  }

  @problem.stations.sum(station => {
    station.readings.count(reading => {
      reading.uncertainty < left_out_sigma
        and reading.uncertainty <= huge_sigma * max(reading.movement.abs(), smallest)
    })
  }) + @problem.scenes.sum(scene => counted_points(scene))
}

// The degrees of freedom, which is the misfit that noise alone would give.
fn Report.freedom(self) -> Int {
  // It's never more than the sigmas below 1e6 can account for, with one of each scene's spent on
  // its offset.
  spec movements =
    @problem.stations.sum(station => station.readings.count(reading => reading.uncertainty < 1e6))

  spec spare_points = @problem.scenes.sum(scene => {
    max(scene.points.count(point => point.reading.uncertainty < 1e6) - 1, 0)
  })

  spec unknowns = @bounds.intervals().count(interval => interval.low < interval.high)
  claim result <= movements + spare_points - unknowns

  free_count = @bounds.intervals().count(interval => not interval.is_fixed())
  offset_count = @problem.scenes.count(scene => counted_points(scene) > 0)
  @measurement_count() - free_count - offset_count
}

fn Report.fit_quality(self, best: Fit) -> Text {
  freedom = @freedom()
  if freedom <= 0 {
    return "Warning: there are too few measurements to test the model.\n"
  }

  var text = "Noise alone would give a misfit of about {freedom}.\n"
  if best.misfit > largest_likely_misfit(freedom) {
    text += "Warning: the best misfit is far above that. Check the model, bounds and uncertainties.\n"
  }

  text
}

// Returns the 99.9th percentile of the chi-squared distribution, by Wilson and Hilferty's formula.
fn largest_likely_misfit(freedom: Int) -> F64 {
  normal_percentile = 3.0902
  variance = 2.0 / (9.0 * F64(freedom))
  F64(freedom) * (1.0 - variance + normal_percentile * variance.sqrt()).powi(3)
}

const worst_station_count = 3

fn Report.worst_stations(self, source: Source) -> Text {
  ranked = @problem.stations.sorted_by(station => -@problem.misfit_at(station, source))
  var rows: List<List<Text>> = [["station", "east", "north", "up"]]
  for station in ranked.first_items(worst_station_count) {
    var row: List<Text> = [station.name]
    for error in @problem.errors_at(station, source) { row.push(fixed(error, 2)) }
    rows.push(row)
  }

  "Stations that fit worst, as (predicted - measured) / uncertainty:\n"
    + unicode.format_table(rows, [:left, :right, :right, :right])
}

fn Report.scene_table(self, source: Source) -> Text {
  var rows: List<List<Text>> = [["scene", "points", "offset", "misfit", "worst point", "error"]]
  for scene in @problem.scenes { rows.push(scene_row(@problem, scene, source)) }
  "Scenes, with each worst point's (predicted - measured) / uncertainty:\n"
    + unicode.format_table(rows, [:left, :right, :right, :right, :left, :right])
}

fn scene_row(problem: Problem, scene: Scene, source: Source) -> List<Text> {
  mean = problem.mean_movement(scene, source)
  errors = scene.points.map(point => fixed(problem.point_error(scene, point, source, mean), 2))

  // Errors are compared as they're shown, so that rounding error doesn't choose the worst point.
  worst = errors.find_max_by(error => (error.to_float() else panic("it's a number")).abs())
    else panic("a scene has a point")

  [
    scene.name,
    "{scene.points.size}",
    number(problem.offset(scene, source)),
    number(problem.scene_misfit(scene, source)),
    scene.points[worst].name,
    errors[worst],
  ]
}
