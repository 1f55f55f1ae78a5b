# mogi

When magma collects underground, the ground above it swells. `mogi` is a terminal command for volcano scientists, which takes measurements of that movement and estimates the place, depth and volume change of its source. It reports how uncertain the depth and volume are, and how they trade off. If distinct sources fit similarly well, it shows them all and refuses to choose.

The source is modeled as a point under flat ground. Each station moves directly away from it by volume change × elastic constant / distance². Every measurement has an uncertainty, its *sigma*, which is one standard deviation. A source's *misfit* is the sum of (prediction error / sigma)². The program looks for the lowest misfit by running many *searches*, each from its own starting point within your bounds.

## Running it
Build it with `stet build`, and then run this from the project's folder:

    tmp/main surveys/caldera.csv --elastic 0.2387 --margin 4 \
        --east -8000:8000 --north -8000:8000 --depth 200:10000 --volume 0:1e8

It prints:

    Accepted: no other solution was found within 4 of the best misfit.

     east   north   depth  volume change   misfit  searches
    267.5  -221.2  2562.9    2.04042e+06  19.7672       198

    depth standard deviation        145.051
    volume standard deviation       177054
    depth-volume covariance         2.41575e+07
    depth-volume correlation        0.940646
    extra volume per unit of depth  1148.18

    Stations that fit worst, as (predicted - measured) / uncertainty:
    station   east  north     up
    PASS     -0.55  -0.31  -2.37
    LAKE      1.28   1.42  -0.14
    FARM      0.09   0.20   1.60

    The next best solution has a misfit of 1127.64.

    Noise alone would give a misfit of about 20.
    Searches: 256 finished.

The first table is the best fit, with the number of searches that reached it. The second is its *covariance*, which says how uncertain the depth and volume are, and how they trade off.

The misfit that noise alone would give, which is 20 here, is called *the noise figure*. It's the number of measurements, less the number of parameters that are free to fit them: here eight stations with three movements each, less the source's east, north, depth and volume. If the model and your sigmas are right, the best misfit should be near it.

### The survey
A survey is a CSV file with these columns, in any order. Every station needs all three movements, and each sigma must be above zero. Use one unit of length for everything, movements included, and its cube for volume. The examples are in meters.

    station,east,north,move_east,move_north,move_up,sigma_east,sigma_north,sigma_up

To leave out a movement, give it a sigma of 1e6 and use 0 as the placeholder for its value. A movement with a sigma of 1e6 or more doesn't count toward the noise figure, but one with a smaller stand-in may. It's still fitted with that sigma and listed in the tables, so a placeholder such as −9999 adds a little to the misfit, which `--rescale` takes for scatter.

### Options and exit codes
| Option | Meaning |
|-|-|
| `--scenes` | A file of radar scenes or levelling, as below. It may be repeated. Give a survey, scenes or both. |
| `--elastic` | The elastic constant, above zero. In Mogi's model it's (1 − ν) / π, or 0.2387 for a Poisson's ratio of 0.25. |
| `--east`, `--north`, `--depth`, `--volume` | Bounds, as `LOW:HIGH`. Equal ends fix a value. Depths must be above zero. A negative volume change is a source that shrank. |
| `--margin` | The program refuses to choose if a distinct solution's misfit is at most this much above the best. Such solutions are called *rivals*. A tie, which is a gap of at most 1e-9 × (1 + the best misfit), is within any margin. |
| `--rescale` | Optional, with no value: scale the covariance to the scatter that the fit shows, as below. |
| `--starts`, `--max-steps`, `--seed` | Optional: how many searches (256), how many steps each gets (500), and which starting points (1). |

It exits with 0 for an accepted fit, 2 for bad input, 3 if it refuses to choose between rivals or depths, and 4 if no search finished or an unfinished one beats the only good solution. It exits with 101 if the report can't be written, and 102 if memory runs out.

### Surveys to try
These surveys are made up. Put one in place of caldera.csv in the command above.

| Survey | Made from | Result |
|-|-|-|
| surveys/caldera.csv | 2e6 m³ at (300, −200), 2,500 m deep, with noise | Accepted |
| surveys/twin-peaks.csv | Two equal sources, 8 km apart | Refused, with both rivals shown |
| surveys/huddle.csv | 1e6 m³, 4,000 m under three stations that almost touch | Refused, since very different depths fit as well |

## Radar and levelling
These give one number per point, along one direction, from a zero that's unknown. Put them in a scenes file, which is a CSV file with these columns, in any order:

    scene,point,east,north,look_east,look_north,look_up,move,sigma

The look is a unit vector from the ground toward the satellite, or 0,0,1 for levelling, so a move is positive toward the satellite, or upward. A `look_up` below zero is refused. If your software gives looks from the satellite, negate them, and check that its moves are positive toward the satellite. For an instrument below the point, negate both look and move.

Rows with the same scene name form one scene, whichever file they're in. A point's prediction is the ground's movement along its look, plus its scene's offset. Each scene gets the offset that fits best, so it needs at least two points that differ in place or look. Each point counts toward the noise figure as one measurement, and each offset as one free parameter. You can leave a point out in the same way as a movement, with a sigma of 1e6.

surveys/radar.csv is made up from the same source as caldera.csv, with noise and offsets of −0.012 and 0.031:

    tmp/main --scenes surveys/radar.csv --elastic 0.2387 --margin 4 \
        --east -8000:8000 --north -8000:8000 --depth 200:10000 --volume 0:1e8

It prints:

    Accepted: no other solution was found within 4 of the best misfit.

     east   north   depth  volume change   misfit  searches
    374.3  -233.7  2475.6    1.94369e+06  27.2018       135

    depth standard deviation        168.279
    volume standard deviation       160682
    depth-volume covariance         2.53221e+07
    depth-volume correlation        0.936493
    extra volume per unit of depth  894.213

    Scenes, with each worst point's (predicted - measured) / uncertainty:
    scene       points      offset   misfit  worst point  error
    ascending       16  -0.0117185  10.5669  A13          -1.52
    descending      16   0.0312515  16.6349  D1           -2.41

    The next best solution has a misfit of 631.357.

    Noise alone would give a misfit of about 26.
    Searches: 256 finished.

### Stations that share an unknown shift
A survey's stations have no offset, so if their reference moved, the fit is biased, and usually with no warning. Enter such stations as three scenes instead, one for each direction, and leave them out of the survey. surveys/caldera-scenes.csv is caldera.csv in that form, and begins with its first station:

    scene,point,east,north,look_east,look_north,look_up,move,sigma
    gps east,SUMMIT,0,0,1,0,0,-0.0063,0.002
    gps north,SUMMIT,0,0,0,1,0,0.0088,0.002
    gps up,SUMMIT,0,0,0,0,1,0.0744,0.005

If a movement wasn't measured, leave out its row, or give it a sigma of 1e6. Run it like any scenes file:

    tmp/main --scenes surveys/caldera-scenes.csv --elastic 0.2387 --margin 4 \
        --east -8000:8000 --north -8000:8000 --depth 200:10000 --volume 0:1e8

In its table of scenes, the three offsets are the shift that the stations share, which is close to zero here:

    scene      points        offset   misfit  worst point  error
    gps east        8  -8.68242e-05  2.75323  LAKE          1.32
    gps north       8   0.000127747   6.1795  LAKE          1.42
    gps up          8    0.00122978  10.4747  PASS         -2.16

## When the data can't tell the depth
A line or a ring of levels, one GPS site or a faint signal can have one best fit, and yet fit very different depths almost as well. So there's a depth test, for a fit that would be accepted, has a volume change, and has no covariance with your sigmas as given, whether or not you pass `--rescale`.

The depth is held at half the fit's and at twice it, skipping either that's outside your bounds. If the best finished fit at either is within your margin of the best misfit, or better, the program refuses, with exit code 3. It lists the best fit, and then those *held fits*, shallower first.

surveys/line-of-levels.csv is a straight line of eight levels, made up from a source 2,500 m deep:

    tmp/main --scenes surveys/line-of-levels.csv --elastic 0.2387 --margin 4 \
        --east -8000:8000 --north -8000:8000 --depth 200:10000 --volume 0:1e8

It prints:

    Refused: fits at very different depths are within 4 of the best misfit.

      east   north  depth  volume change    misfit
    -739.7  2736.1  200.0    3.62918e+07  0.363951
    -730.6  2716.5  400.0    1.81458e+07  0.363959

    Noise alone would give a misfit of about 3.
    Searches: 256 finished.

Held fits are evidence, and not solutions or rivals, so their searches aren't counted.

The test has a limit: a fit with a covariance, or with depth bounds too narrow for either held depth, escapes it. To check such a depth, fix others with `--depth` and compare the misfits.

## Sigmas that are only good in proportion
Use `--rescale` when you trust your sigmas relative to each other but not their size, as when GPS software states errors several times too small, or a radar sigma is a guess. It works with a survey, scenes or both. An accepted fit's covariance is multiplied by the best misfit over the noise figure, so both deviations are multiplied by the square root of that. They shrink if the best misfit is the smaller of the two.

surveys/overconfident.csv is caldera.csv with sigmas that are 0.4 of the true ones. Its misfit is 123.545 against a noise figure of 20, and taken as given, those sigmas put the depth's deviation at only 58.0204. Add `--rescale`:

    tmp/main surveys/overconfident.csv --rescale --elastic 0.2387 --margin 4 \
        --east -8000:8000 --north -8000:8000 --depth 200:10000 --volume 0:1e8

The covariance's table is then:

    depth standard deviation        144.204
    volume standard deviation       176020
    depth-volume covariance         2.38763e+07
    depth-volume correlation        0.940646
    extra volume per unit of depth  1148.18
    deviations scaled by            2.48541

Nothing else changes. Misfits, offsets, errors, warnings and the margin still use your sigmas as given, so if they're too small, widen `--margin` by the square of the last row.

- Leave it off if you know your sigmas, or have few measurements to spare. The factor is itself uncertain, by about 16% for a noise figure of 20, and 30% for 5.
- There's one factor for everything, so it can't mend a scene's sigmas against the survey's. Nor can it mend a wrong model or errors that neighbors share.
- Repeated rows raise the noise figure, and so make the deviations too small. Take them out. Measurements that you left out by a sigma below 1e6 can do the same, so use 1e6.
- With no more measurements than free parameters, or an exact fit, there's no scatter to scale by, and the report says that the data can't determine the covariance. It says so too if the scaled depth or place is too uncertain.

## Limits to know about
- Nothing guarantees that the searches find every minimum. If only a few reached a solution that matters, raise `--starts`.
- Pure noise can pass for a source. A fit to noise alone is sometimes accepted, even with a covariance and no warning.
- A `#` doesn't comment a row out. It only becomes part of the first cell, so a station still counts, and points with a `#` before their scene's name form a new scene. Delete the row instead.
- A file that's cut off inside its last number is read as it stands, so 0.0109 can become 0.01 with no warning.

## How it works
Points count as stations wherever this speaks of the nearest station, or of looking under stations.

- **Searching.** Half the starting points are spread through the bounds, and half lie under stations. Each search takes damped Newton steps, and has finished only when the slopes and curvature show a minimum. 250,000 stations take about 10 seconds on four cores, and points take about as long, or up to three times that if every scene has just two. The depth test runs the searches up to twice more.
- **Offsets.** Like the volume change, they're solved for directly at each step, so the searches have no more unknowns however many scenes there are.
- **No source.** Where no allowed volume change helps, a search has no slope to follow. So up to 1,024 positions are probed for one where some does, ending with those under the stations that rose and sank most clearly, and the first search moves there, as does any that may be on a saddle. Other searches that a bound holds at zero finish with no source, which can be a rival.
- **Distinctness.** Two fits are the same if their positions differ by at most 0.1% of the distance to the nearest station, and their volume changes by at most 0.1%. Fits with no volume change are all the same.
- **Covariance.** It comes from the model as linearized at the fit, and allows for the uncertainty in east, north and the offsets. It takes your sigmas as given, unless you pass `--rescale`. With few measurements it can understate the depth's uncertainty severalfold. To check a depth, fix it with `--depth` and compare the misfits.

## What's proved and what's tested
What's *proved* here has been shown by the Stet compiler to hold for every input. The proofs cover runs that end, and rely on the libraries' own claims. What's *checked on every call* is tested by the program itself each time that it runs. What's *only tested* has been tried on examples, many of them drawn at random. That the program ends, and doesn't crash, is only tested.

### The fit that you're shown
- It's proved that every search's source is within the bounds that you gave. Its misfit is the one that the program's formula gives for that source, your stations, your scenes and your elastic constant.
- It's only tested that this formula is the one at the top of this page, with the best offsets. The tests compare it with a separate, plain version of the model.
- It's only tested that the rounded numbers in the printed table are in bounds, and agree with that plain version.

### Accepting and refusing
- It's proved that when a fit is accepted, no finished search did better, or found a distinct fit that's within your margin or ties with it. No unfinished search ended at a better, distinct fit.
- It's proved that the "next best solution" is the best finished fit that's distinct from the accepted one, and that there's one whenever such a fit was found.
- It's proved that a refusal between rivals has at least two, all distinct, and all within your margin of the best or tied with it. Every finished search that came that close is the same as one of them.
- It's proved that the choice to accept or refuse is made on all the searches that were run with your options, just as they ended.
- It's proved that the printed report has a table with a row for the accepted fit, for each rival, or for the best fit and each held fit that counts against it. Exit codes 0, 3 and 4 agree with that choice.
- It's only tested that any search finishes, and so that a fit is ever accepted. It's also only tested that a tie is wide enough for real searches' rounding, and that the program refuses a flat valley of equally good fits, as when the offsets hide every allowed source.
- What each row says is only tested, as are the report's other words and diagnostics, including the table of scenes.

### Counting a solution once
- It's proved that two fits count as the same exactly when they pass the test under "Distinctness" above, measured to your own stations and points. Two fits of one source are never distinct. A swelling source is never the same as a shrinking one or as no source, for volume changes of 1e-50 to 1e50.
- It's proved that each finished search is counted under exactly one solution, the best that it's the same as. No unfinished search is counted.
- The formula for a distance is only tested, since the proofs share it with the code. It's also only tested that 0.1% is wide enough for real searches that reach one minimum, in other units and at other origins too.

### Finishing a search
- It's proved that every accepted fit and every rival comes from a finished search.
- It's proved that the first search doesn't settle for no source if the program finds that a volume change helps at any position that it probes.
- It's only tested that a finished search is at a minimum, that the searches find the true source, and that the probes find a position where a source helps.

### The covariance
- It's proved that an accepted fit's report has the covariance's table, or says that the data can't determine it.
- It's proved that there's no table for a fit with no volume change, a fixed depth or volume, or a free parameter on a bound. With `--rescale`, there's also none if the noise figure is zero or less, or the program finds the fit exact. The program picks none of those reasons unless it's true.
- It's proved that the variances and covariance are the depth and volume entries of the inverse matrix that the program's solver gives, with east and north as unknowns unless they're fixed. With `--rescale`, and only then, all three are multiplied by the best misfit over the program's noise figure.
- It's checked on every call that the numbers are finite, the deviations are above zero, the correlation is from −1 to 1, and the depth's deviation is less than the depth. If they aren't, the report says that the data can't determine the covariance. With `--rescale`, it's the scaled numbers that are checked.
- The derivatives and the solver are only tested, and so are the numbers themselves. The tests compare them with a plain version, and with the scatter of 4,000 noisy refits, for stations and for scenes.
- It's only tested when the matrix counts as singular, or the depth or the place as too uncertain for a covariance, and that a source ten deviations shallower fits clearly worse.
- It's only tested that the table's rows show those numbers and the scaling factor correctly, and that the printed reason is the one that was picked.
- Telling that a fit is exact is only tested. So is the benefit of `--rescale`: with sigmas a third of the noise, the true depth is within two rescaled deviations in about 94% of 2,000 noisy refits, against 50% without.

### Reading the survey and the scenes
- It's proved that there's no report unless every file that you gave was accepted, and that the report then uses all of their stations and points.
- It's proved that a file gives one station or point for each row that isn't blank, less one for its header. A blank row has nothing but spaces and tabs in its cells.
- It's proved that each point is in the one scene that has its name, whichever file it's in, and that a scene has no other points.
- It's checked on every call that each number is finite, each sigma is above zero, each look's length is from 0.99 to 1.01, and no look points into the ground. It's checked too that no scene's name is blank, no scene's points all share one place and look, and no cell has a line break and enough commas to be a row that stray quotes swallowed.
- It's only tested that each number is read from the right cell, that spaces around a scene's name are ignored, and that scenes keep the order in which they first appear.
- It's only tested that other damage and bad options are refused, that messages name the right line, and that sound files are accepted, whatever blank rows and extra columns they have.

### A scene's unknown zero
- It's only tested that adding one constant to all of a scene's moves changes nothing but its offset. The tests compare whole reports of drawn scenes.
- It's only tested that a constant of up to 1e11 doesn't change whether a drawn fit is exact, and that a scene whose moves are all equal shows no movement.

### Rescaling changes only the covariance
- It's proved that the searches, the choice to accept or refuse, and the exit code don't depend on `--rescale`, unless the input is refused as bad (exit code 2).
- It's proved that a report that accepts no fit is the same with or without `--rescale`. One that accepts a fit keeps that fit's row and its warnings.
- It's only tested that `--rescale` never gets good input refused, adds no warning, and changes nothing else outside the covariance's section. It's also only tested that it keeps the correlation and the extra volume per unit of depth. The tests compare whole reports of drawn surveys and scenes.

### The depth test
- It's proved that a fit with a volume change, and no covariance with your sigmas as given, is only accepted if no finished search at half or twice its depth is within your margin, ties with it or beats it. Such searches are run at each of those depths that your bounds allow.
- It's proved that the depth test changes no other outcome. Its refusal lists, shallower first, the best finished fit at each held depth that came that close. Each is within your bounds, and has the program's misfit for its source.
- It's only tested that the searches at a held depth finish and find the best fit there, and so that lines, rings, lone sites and faint signals are refused.

### The noise figure, and measurements that you left out
- It's proved that the noise figure is never more than the number of movements and points with a sigma below 1e6, less the source's free parameters and an offset for each scene that has such a point.
- Apart from that limit, counting the noise figure is only tested. That includes that adding stations, points or scenes with a sigma of 1e6 or more leaves it exactly as it was.
