# mogi

Estimates the place, depth and volume change of a buried pressure source from measured ground movement. It reports how depth and volume trade off, and refuses to choose between distinct fits that are similarly good.

The source is a point under flat ground. Each station moves directly away from it by volume change × elastic constant / distance². The misfit is the sum of (prediction error / uncertainty)².

## Running it
Build it with `stet build`, and then:

    tmp/main surveys/caldera.csv --elastic 0.2387 --margin 4 \
        --east -8000:8000 --north -8000:8000 --depth 200:10000 --volume 0:1e8

It prints:

    Accepted: no other solution was found within 4 of the best misfit.

     east   north   depth  volume change   misfit  searches
    267.5  -221.2  2562.9    2.04042e+06  19.7672       198

    depth standard deviation        145.051
    volume standard deviation       177054
    depth-volume covariance         2.41575e+07
    depth-volume correlation        0.940646
    extra volume per unit of depth  1148.18

    Stations that fit worst, as (predicted - measured) / uncertainty:
    station   east  north     up
    PASS     -0.55  -0.31  -2.37
    LAKE      1.28   1.42  -0.14
    FARM      0.09   0.20   1.60

    The next best solution has a misfit of 1127.64.

    Noise alone would give a misfit of about 20.
    Searches: 256 finished.

A survey is a CSV file with these columns, in any order. Each sigma is one standard deviation, above zero. Use one unit of length for everything, movements included, and its cube for volume. The examples are in meters.

    station,east,north,move_east,move_north,move_up,sigma_east,sigma_north,sigma_up

To leave out a movement, or a point of a scene, give it a sigma of 1e6. It then doesn't count toward the misfit that noise alone would give, whatever its value. A smaller stand-in may count. It's still fitted with that sigma and listed in the tables, and its own misfit counts as scatter for `--rescale`, so use 0 as the placeholder for its value.

| Option | Meaning |
|-|-|
| `--scenes` | A file of radar scenes or levelling, as below. It may be repeated. Give a survey, scenes or both. |
| `--elastic` | The elastic constant. In Mogi's model it's (1 − ν) / π, or 0.2387 for a Poisson's ratio of 0.25. |
| `--east`, `--north`, `--depth`, `--volume` | Bounds, as `LOW:HIGH`. Equal ends fix a value. Depths must be above zero. |
| `--margin` | Refuse if a distinct solution's misfit is at most this much above the best. A tie, which is a gap of at most 1e-9 × (1 + the best misfit), is within any margin. |
| `--rescale` | Optional, with no value: scale the covariance to the scatter that the fit shows, as below. |
| `--starts`, `--max-steps`, `--seed` | Optional: how many searches (256), how many steps each gets (500), and which starting points (1). |

It exits with 0 for an accepted fit, 2 for bad input, 3 if it refuses to choose between rivals or depths, and 4 if no search finished or an unfinished one beats the only good solution. It exits with 101 if the report can't be written, and 102 if memory runs out.

The surveys are made up. With the options above:

| Survey | Made from | Result |
|-|-|-|
| surveys/caldera.csv | 2e6 m³ at (300, −200), 2,500 m deep, with noise | Accepted |
| surveys/twin-peaks.csv | Two equal sources, 8 km apart | Refused, with both rivals shown |
| surveys/huddle.csv | 1e6 m³, 4,000 m under three stations that almost touch | Refused, since very different depths fit as well |

## When the data can't tell the depth
A line or a ring of levels, one GPS site or a faint signal can have one best fit, and yet fit very different depths almost as well. So there's a depth test, for a fit that would be accepted, has a volume change, and has no covariance with your sigmas as given, whether or not you pass `--rescale`.

The depth is held at half the fit's and at twice it, skipping either that's outside your bounds. If the best finished fit at either is within your margin of the best misfit, or better, the program refuses, with exit code 3. It lists the best fit, and then those held fits, shallower first. For a line of eight levels:

    Refused: fits at very different depths are within 4 of the best misfit.

      east   north  depth  volume change    misfit
    -739.7  2736.1  200.0    3.62918e+07  0.363951
    -730.6  2716.5  400.0    1.81458e+07  0.363959

    Noise alone would give a misfit of about 3.
    Searches: 256 finished.

Held fits are evidence, and not solutions or rivals, so their searches aren't counted.

The test has a limit: a fit with a covariance, or with depth bounds too narrow for either held depth, escapes it. To check such a depth, fix others with `--depth` and compare the misfits.

## Radar and levelling
These give one number per point, along one direction, from a zero that's unknown. Put them in a scenes file, which is a CSV file with these columns, in any order:

    scene,point,east,north,look_east,look_north,look_up,move,sigma

The look is a unit vector from the ground toward the satellite, or 0,0,1 for levelling, so a move is positive toward the satellite, or upward. A `look_up` below zero is refused. If your software gives looks from the satellite, negate them, and check that its moves are positive toward the satellite. For an instrument below the point, negate both look and move.

Rows with the same scene name form one scene, whichever file they're in. A point's prediction is the ground's movement along its look, plus its scene's offset. Each scene gets the offset that fits best, so it needs at least two points that differ in place or look.

surveys/radar.csv is made up from the same source as caldera.csv, with noise and offsets of −0.012 and 0.031:

    tmp/main --scenes surveys/radar.csv --elastic 0.2387 --margin 4 \
        --east -8000:8000 --north -8000:8000 --depth 200:10000 --volume 0:1e8

It prints:

    Accepted: no other solution was found within 4 of the best misfit.

     east   north   depth  volume change   misfit  searches
    374.3  -233.7  2475.6    1.94369e+06  27.2018       135

    depth standard deviation        168.279
    volume standard deviation       160682
    depth-volume covariance         2.53221e+07
    depth-volume correlation        0.936493
    extra volume per unit of depth  894.213

    Scenes, with each worst point's (predicted - measured) / uncertainty:
    scene       points      offset   misfit  worst point  error
    ascending       16  -0.0117185  10.5669  A13          -1.52
    descending      16   0.0312515  16.6349  D1           -2.41

    The next best solution has a misfit of 631.357.

    Noise alone would give a misfit of about 26.
    Searches: 256 finished.

### Stations that share an unknown shift
A survey's stations have no offset, so if their reference moved, the fit is biased, and usually with no warning. Enter such stations as three scenes instead, one for each direction, and leave them out of the survey. The first station of caldera.csv would become:

    scene,point,east,north,look_east,look_north,look_up,move,sigma
    gps east,SUMMIT,0,0,1,0,0,-0.0063,0.002
    gps north,SUMMIT,0,0,0,1,0,0.0088,0.002
    gps up,SUMMIT,0,0,0,0,1,0.0744,0.005

With the other stations added in the same way, the three offsets are the shift that they all share. If a movement wasn't measured, leave out its row, or give it a sigma of 1e6.

## Sigmas that are only good in proportion
Use `--rescale` when you trust your sigmas relative to each other but not their size, as when GPS software states errors several times too small, or a radar sigma is a guess. It works with a survey, scenes or both. An accepted fit's covariance is multiplied by the best misfit over the misfit that noise alone would give, so both deviations are multiplied by the square root of that. They shrink if the best misfit is the smaller of the two. Below, "the noise figure" is the misfit that noise alone would give.

If caldera.csv's sigmas were 0.4 of what they are, its misfit would be 123.545 against 20, and its depth's deviation only 58.0204. With `--rescale` it prints:

    depth standard deviation        144.204
    volume standard deviation       176020
    depth-volume covariance         2.38763e+07
    depth-volume correlation        0.940646
    extra volume per unit of depth  1148.18
    deviations scaled by            2.48541

Nothing else changes. Misfits, offsets, errors, warnings and the margin still use your sigmas as given, so if they're too small, widen `--margin` by the square of the last row.

- Leave it off if you know your sigmas, or have few measurements to spare. The factor is itself uncertain, by about 16% for a noise figure of 20, and 30% for 5.
- There's one factor for everything, so it can't mend a scene's sigmas against the survey's. Nor can it mend a wrong model or errors that neighbors share.
- Repeated rows raise the noise figure, and so make the deviations too small. Take them out. Measurements that you left out by a sigma below 1e6 can do the same, so use 1e6.
- With no more measurements than free parameters, or an exact fit, there's no scatter to scale by, and the report says that the data can't determine the covariance. It says so too if the scaled depth or place is too uncertain.

## How it works
Points count as stations wherever this speaks of the nearest station, or of looking under stations.

- **Searching.** Half the starting points are spread through the bounds, and half lie under stations. Each search takes damped Newton steps, and has finished only when the slopes and curvature show a minimum. 250,000 stations take about 16 seconds on four cores, and points take about as long, or up to three times that if every scene has just two. The depth test runs the searches up to twice more.
- **Offsets.** Like the volume change, they're solved for directly at each step, so the searches have no more unknowns however many scenes there are.
- **No source.** Where no allowed volume change helps, a search has no slope to follow. So up to 1,024 positions are probed for one where some does, ending with those under the stations that rose and sank most clearly, and the first search moves there, as does any that may be on a saddle. Other searches that a bound holds at zero finish with no source, which can be a rival.
- **Distinctness.** Two fits are the same if their positions differ by at most 0.1% of the distance to the nearest station, and their volume changes by at most 0.1%. Fits with no volume change are all the same.
- **Covariance.** It comes from the model as linearized at the fit, and allows for the uncertainty in east, north and the offsets. It takes your sigmas as given, unless you pass `--rescale`. With few measurements it can understate the depth's uncertainty severalfold. To check a depth, fix it with `--depth` and compare the misfits.

## What's proved and what's tested
The numbers are those of the rules in NOTES.md. The proofs cover runs that end, and rely on the libraries' own claims. That the program ends, and doesn't crash, is only tested.

**1. The fit that you're shown**
- Proved: every search's source is within the bounds that you gave, and its misfit is the one that the program's formula gives for that source, your stations, your scenes and your elastic constant.
- Only tested: that the formula is the one above, with the best offsets, against a separate plain version. Also that the rounded numbers in the printed table are in bounds, and agree with it.

**2. Accepting and refusing**
- Proved: when a fit is accepted, no finished search did better, or found a distinct fit that's within your margin or ties with it. No unfinished search ended at a better, distinct fit.
- Proved: the next best solution is the best finished fit that's distinct from the accepted one, and there's one whenever such a fit was found.
- Proved: a refusal between rivals has at least two, all distinct, and within the margin of the best or tied with it. Every such finished search is the same as one of them.
- Proved: the verdict is reached on all the searches that were run with your options, just as they ended.
- Proved: the printed report has a table with a row for the accepted fit, for each rival, or for the best fit and each held fit that counts against it. Exit codes 0, 3 and 4 agree with the verdict. That any search finishes, and so that a fit is ever accepted, is only tested.
- Only tested: that a tie is wide enough for real searches' rounding, what each row says, and the report's other words and diagnostics, including the table of scenes. Also that a flat valley is refused, as when the offsets hide every allowed source.

**3. Counting a solution once**
- Proved: two fits count as the same exactly when they pass the test for distinctness above, measured to your own stations and points. Two fits of one source are never distinct. A swelling source is never the same as a shrinking one or as no source, for volume changes of 1e-50 to 1e50.
- Proved: each finished search is counted under exactly one solution, the best that it's the same as. No unfinished search is counted.
- Only tested: the formula for a distance, which the proofs share with the code. Also that 0.1% is wide enough for real searches that reach one minimum, in other units and at other origins too.

**4. Finishing**
- Proved: every accepted fit and every rival comes from a finished search.
- Proved: the first search doesn't settle for no source if the program finds that a volume change helps at any position that it probes.
- Only tested: that a finished search is at a minimum, that the searches find the true source, and that the probes find a position where a source helps.

**5. The covariance**
- Proved: an accepted fit's report has the covariance's table, or says that the data can't determine it.
- Proved: there's no table for a fit with no volume change, a fixed depth or volume, or a free parameter on a bound. With `--rescale`, there's also none if the noise figure is zero or less, or the program finds the fit exact. The program picks none of those reasons unless it's true.
- Proved: the variances and covariance are the depth and volume entries of the inverse that the program's solver gives, with east and north as unknowns unless they're fixed. With `--rescale`, and only then, all three are multiplied by the best misfit over the program's noise figure.
- Checked on every call, and otherwise reported as undetermined: the numbers are finite, the deviations are above zero, the correlation is from −1 to 1, and the depth's deviation is less than the depth. With `--rescale`, it's the scaled numbers that are checked.
- Only tested: the derivatives and the solver, and so the numbers themselves, against a plain version and the scatter of 4,000 noisy refits, for stations and for scenes. Also when the matrix counts as singular or the depth or the place as unresolved, and that a source ten deviations shallower fits clearly worse.
- Only tested: that the table's rows show those numbers and the factor correctly, and that the printed reason is the one that was picked.
- Only tested: counting the noise figure, apart from the limit in 10, and telling that a fit is exact. Also that with sigmas a third of the noise, the true depth is within two rescaled deviations in about 94% of 2,000 noisy refits, against 50% without.

**6. Reading the survey and the scenes**
- Proved: there's no report unless every file that you gave was accepted, and then the report uses all of their stations and points.
- Proved: a file gives one station or point for each row that isn't blank, less one for its header.
- Proved: each point is in the one scene that has its name, whichever file it's in, and a scene has no other points.
- Checked on every call: each number is finite, each sigma is above zero, each look's length is within its limits, no look points into the ground, no scene's name is blank, no scene's points all share one place and look, and no cell has a line break and enough commas to be a row that stray quotes swallowed.
- Only tested: that each number is read from the right cell, that spaces around a scene's name are ignored, the order of the scenes, that other damage and bad options are refused, the line numbers in messages, and that sound files are accepted, whatever blank rows and extra columns they have.

**7. A scene's unknown zero**
- Only tested: that a constant added to a scene's moves changes nothing but its offset, on whole reports of drawn scenes, that a constant of up to 1e11 doesn't change whether a drawn fit is exact, and that equal moves show no movement.

**8. Rescaling changes only the covariance**
- Proved: unless the input is refused as bad (exit code 2), the searches, the verdict and the exit code don't depend on `--rescale`.
- Proved: a report that accepts no fit is the same with or without it. One that accepts a fit keeps that fit's row and its warnings.
- Only tested, on whole reports of drawn surveys and scenes: that `--rescale` never gets good input refused, adds no warning, and changes nothing else outside the covariance's section. Also that it keeps the correlation and the extra volume per unit of depth.

**9. The depth test**
- Proved: a fit with a volume change, and no covariance with your sigmas as given, is only accepted if no finished search at half or twice its depth is within your margin, ties with it or beats it. Such searches are run at each of those depths that your bounds allow.
- Proved: the test changes no other verdict. Its refusal lists, shallower first, the best finished fit at each held depth that qualifies. Each is within your bounds, and has the program's misfit for its source.
- Only tested: that the held searches finish and find the best fit at their depth, and so that lines, rings, lone sites and faint signals are refused.

**10. Measurements that you left out**
- Proved: the noise figure is never more than the number of movements and points with a sigma below 1e6, less the free parameters and an offset for each scene that has such a point.
- Only tested: that adding stations, points or scenes with a sigma of 1e6 or more leaves it exactly as it was.

Nothing guarantees that the searches find every minimum. If only a few reached a solution that matters, raise `--starts`.
