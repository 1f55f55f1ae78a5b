# mogi

Estimates the place, depth and volume change of a buried pressure source from measured ground movement. It reports how depth and volume trade off, and refuses to choose between distinct fits that are similarly good.

The source is a point under flat ground. Each station moves directly away from it by volume change × elastic constant / distance². The misfit is the sum of (prediction error / uncertainty)².

## Running it
Build it with `stet build`, and then:

    tmp/main surveys/caldera.csv --elastic 0.2387 --margin 4 \
        --east -8000:8000 --north -8000:8000 --depth 200:10000 --volume 0:1e8

It prints:

    Accepted: no other solution was found within 4 of the best misfit.

     east   north   depth  volume change   misfit  searches
    267.5  -221.2  2562.9    2.04042e+06  19.7672       198

    depth standard deviation        145.051
    volume standard deviation       177054
    depth-volume covariance         2.41575e+07
    depth-volume correlation        0.940646
    extra volume per unit of depth  1148.18

    Stations that fit worst, as (predicted - measured) / uncertainty:
    station   east  north     up
    PASS     -0.55  -0.31  -2.37
    LAKE      1.28   1.42  -0.14
    FARM      0.09   0.20   1.60

    The next best solution has a misfit of 1127.64.

    Noise alone would give a misfit of about 20.
    Searches: 256 finished.

A survey is a CSV file with these columns, in any order. Each sigma is one standard deviation, above zero. Use one unit of length for everything, movements included, and its cube for volume. The examples are in meters.

    station,east,north,move_east,move_north,move_up,sigma_east,sigma_north,sigma_up

| Option | Meaning |
|-|-|
| `--elastic` | The elastic constant. In Mogi's model it's (1 − ν) / π, or 0.2387 for a Poisson's ratio of 0.25. |
| `--east`, `--north`, `--depth`, `--volume` | Bounds, as `LOW:HIGH`. Equal ends fix a value. Depths must be above zero. |
| `--margin` | Refuse if a distinct solution's misfit is at most this much above the best. |
| `--starts`, `--max-steps`, `--seed` | Optional: how many searches (256), how many steps each gets (500), and which starting points (1). |

It exits with 0 for an accepted fit, 2 for bad input, 3 if it refuses to choose between rivals, and 4 if no search finished or an unfinished one beats the only good solution.

The surveys are made up. With the options above:

| Survey | Made from | Result |
|-|-|-|
| surveys/caldera.csv | 2e6 m³ at (300, −200), 2,500 m deep, with noise | Accepted |
| surveys/twin-peaks.csv | Two equal sources, 8 km apart | Refused, with both rivals shown |
| surveys/huddle.csv | 1e6 m³, 4,000 m under three stations that almost touch | Accepted, but the data can't determine the covariance |

## How it works
- **Searching.** Half the starting points are spread through the bounds, and half lie under stations. Each search takes damped Newton steps, and has finished only when the slopes and curvature show a minimum. 250,000 stations take about 16 seconds on four cores.
- **Distinctness.** Two fits are the same if their positions differ by at most 0.1% of the distance to the nearest station, and their volume changes by at most 0.1%. Fits with no volume change are all the same.
- **Covariance.** It comes from the model as linearized at the fit, and allows for the uncertainty in east and north. It takes your sigmas as given, and isn't rescaled by the misfit.

## What's proved and what's tested
Proved:
- A finished search's source is within your bounds, and its misfit is the one that the program's formula gives for that source.
- Every accepted fit and every rival comes from a finished search.
- When a fit is accepted, no finished search did better, or found a distinct fit within the margin. No unfinished search ended at a better, distinct fit.
- A refusal has at least two rivals, all distinct and within the margin of the best. Every finished search within the margin is the same as one of them.

Only tested:
- That the movement and misfit formulas are the ones above, against a separate plain version.
- That a finished search is at a minimum, and that the searches find the true source.
- The test for distinctness, which the proofs take as the meaning of "distinct" and "the same".
- The covariance, against the scatter of 4,000 noisy refits, and when it's undetermined.
- Reading surveys and options, and the printed report, diagnostics and exit codes.

Nothing guarantees that the searches find every minimum. If only a few reached a solution that matters, raise `--starts`.
