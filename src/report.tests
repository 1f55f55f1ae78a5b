import ./made_up { chamber, exact_survey, fit_at, network, roomy }

fn render(take verdict: Verdict) -> Text {
  problem = exact_survey(chamber, network)
  Report { problem, bounds: roomy, margin: 4.0, searches: [], verdict }.render()
}

expect coordinate(4_150_003.26, 2500.0) == "4150003.3"
expect coordinate(4150.00326, 2.5) == "4150.0033"
expect coordinate(-0.001, 2500.0) == "0.0"
expect number(-0.0) == "0"

test "a refusal shows each rival, and no place for one with no volume change" {
  var nothing = fit_at(0.0, 12.5)
  nothing.source.volume = 0.0
  rivals = [
    Solution { fit: fit_at(-900.0, 10.0), searches: 7 },
    Solution { fit: nothing, searches: 2 },
  ]
  expect render(:ambiguous(rivals)) == """
    Refused: 2 distinct solutions are within 4 of the best misfit.

      east   north   depth  volume change  misfit  searches
    -900.0  -200.0  2500.0          2e+06      10         7
       any     any     any              0    12.5         2

    """
}

test "an outdone solution isn't shown" {
  expect render(:outdone(Solution { fit: fit_at(0.0, 12.5), searches: 1 }))
    == "No answer: an unfinished search beats the best solution's misfit of 12.5.\n"
}
