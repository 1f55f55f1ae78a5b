# Reviews

## 2027-01-06, second review, at cd77932
The code is the same as in the review below, whose bugs are still open. The options are the ones given there.

### Bugs
**1. One GPS site, or a ring of levels, gets one wrong source, accepted with no warning.** This looks like the first review's bug 1, but it shows that neither a straight line, a scenes file nor rounded places are needed. In each case the right answer is a refusal, with exit code 3: the data can't tell the depth, SPEC.md refuses to choose between "distinct, similarly good fits", and NOTES.md refuses a flat valley, "as for a lone station".

This survey fits 1.72e6 m³ at (0, 0), 2,500 m deep. By itself it's rightly refused, with 168 rivals.

    station,east,north,move_east,move_north,move_up,sigma_east,sigma_north,sigma_up
    A,1000,500,0.02,0.01,0.05,0.002,0.002,0.005

Add any one of the rows below, and the program says "Accepted: no other solution was found within 4 of the best misfit", and exits with 0. The misfits come from fixing `--depth`.

| Added row | What it is | Accepted depth, volume | Misfit at 200, 2,500 and 10,000 m |
|-|-|-|-|
| `B,1003,504,0.021,0.008,0.046,0.002,0.002,0.005` | A second mark, 5 m away | 10000, 2.7016e7 | 1.17, 0.956, 0.948 |
| `REF,60000,0,0,0,0,0.002,0.002,0.005` | A far reference station | 200, 11014.1 | 1e-7, 0.003, 0.64 |
| `B,-3000,500,0,0,0,100,100,100` | A station left out, as NOTES.md advises | 200, 11014.1 | 3e-12, 7e-8, 4e-7 |

- The first two bring no warning, and give a next best misfit of 435.89 and 225. The only hint is that "the fit rests on a bound of --depth". `--starts 20000` accepts the same fits. With 200 drawn sources and noise, 200 and 199 were accepted with no warning. As in the first review, each may be its valley's only strict minimum.
- The third warns only of too few measurements. A station that's left out chooses the answer, and the verdict goes by how huge its sigmas are: 3, 10 and 100 are accepted, while 999 and 1e6 are refused.

Give this ring to `--scenes`. It's made from 3e6 m³ at (1000, −500), 2,500 m deep.

    scene,point,east,north,look_east,look_north,look_up,move,sigma
    ring,B1,2298,1928,0,0,1,0.035,0.001
    ring,B2,521,2954,0,0,1,0.023,0.001
    ring,B3,-1500,2598,0,0,1,0.017,0.001
    ring,B4,-2819,1026,0,0,1,0.016,0.001
    ring,B5,-2819,-1026,0,0,1,0.018,0.001
    ring,B6,-1500,-2598,0,0,1,0.026,0.001
    ring,B7,521,-2954,0,0,1,0.04,0.001
    ring,B8,2298,-1928,0,0,1,0.057,0.001
    ring,B9,3000,0,0,0,1,0.053,0.001

It accepts 2.58687e7 m³ at (8000, −3890.5), 6,579.9 m deep and 6 km outside the ring, with no warning and a next best misfit of 1932. Its misfit is 0.4917, against 0.4929 with the true depth fixed. With the places to 12 decimals it's refused, with 92 rivals. Of 200 drawn rings, rounded to the meter, 197 were accepted, 192 of them with no warning.

**2. Minor: two extra columns with one name get a sound file refused.** Add `,flag,flag` to the header of surveys/caldera.csv, and `,ok,ok` to each row. NOTES.md says "Extra columns are ignored", so the right answer is the unchanged file's report. It exits with 2: "two columns have the same name, on line 1". A scenes file is refused alike.

### Gaps for the owner to decide
These don't break a rule of README.md or NOTES.md, but could hurt a user.

- **A source is accepted though no source fits within the margin.** Divide caldera.csv's moves by 20, and pass `--east -2000:2000 --north -2000:2000 --depth 1000:5000`. It accepts 102,021 m³ with a misfit of 0.05 and no covariance, and doesn't say that no source has 2.93.
- **Pure noise can pass for a source.** Of 400 surveys of noise alone at caldera.csv's stations, 78 had a source accepted with no warning, 27 of them with a covariance. These did beat no source by more than the margin.
- **Looks that point into the ground are accepted.** Negate radar.csv's looks, as software does that gives them from the satellite, and pass `--volume -1e8:1e8`. The swelling becomes a shrinking of −1.94369e6 m³, with the same misfit and no warning.
- **A printed source can be rounded too far to fit.** Give this survey of horizontal moves `--depth 10:10000`. It accepts "2986.000 −2580.000 10.586 774426" with a misfit of 8.27508, and warns of unfinished searches. Fixed at those very numbers, the misfit is 1185.77, about that of no source.

      S0,-2144,-81,-0.0062,0.0014,0,0.002,0.002,1e6
      S1,-4655,3424,0.0026,0.0012,0,0.002,0.002,1e6
      S2,-3932,3370,-0.0007,0.005,0,0.002,0.002,1e6
      S3,2986,-2580,0.002,0.0686,0,0.002,0.002,1e6

- **A station that's left out can take the covariance away.** Adding one above the source, with sigmas of 1e6, did so in 7 of 620 drawn surveys. All 7 had their other stations on one flank.
- **The order of the rows can change the verdict.** Reversing them changed the exit code in 14 of 4,000 drawn cases. In the four that I looked at, six searches or fewer had reached the solution that decided it.
- **A file that's cut inside its last number is accepted.** Put caldera.csv's moves last, and cut the final `0.0109` to `0.`. The depth goes from 2,563 to 2,495, with no warning.
- **A row that's commented out still counts.** A `#` before a station only changes its name. Before two points, it makes a new scene, `#ascending`.

### What else was tried, and held
- 4,000 drawn cases with a known source, swelling or shrinking, under five kinds of bounds. They included two stations, one flank, only horizontal or only upward moves, winding and crossing lines of levels, tiny tilt arrays, and radar with no points near the summit.
  - None crashed, and one had no answer. No best fit was worse than the true source, and no small move improved an accepted fit or one of the first ten rivals, by a separate model.
  - The true depth was within two deviations in 2,573 of 2,708 covariance tables, or 95%. In one it was over six away.
  - Kilometers at another origin changed four exit codes, all with bounds 2,000 km wide.
- Ditto marks and unclosed quotes with each line ending, a quote in the header, quoted cells, unnamed columns, UTF-16, Latin-1, semicolons, trailing NULs, and terminal escapes and wide characters in names.
- A link, a folder, a missing file, two surveys, a scenes file given as the survey, and misspelled or ill-formed options.
- 30,000 points of noise, zeros, a ramp, or a source outside the bounds or of the wrong sign took 3 s at most, and in a straight line 20 s. 100,000 starts on two points found 45,263 rivals in 17 s.

## 2027-01-06, at 5cf2a7e
Unless others are given, the options are README.md's:

    --elastic 0.2387 --margin 4 --east -8000:8000 --north -8000:8000 --depth 200:10000 --volume 0:1e8

### Bugs
**1. A straight line of levels gets one wrong source, accepted with no warning.** Give this file to `--scenes`. It's a line at 25° to east, with places rounded to the meter and moves to the millimeter, made from 3e6 m³ at (1000, −1000), 2,500 m deep.

    scene,point,east,north,look_east,look_north,look_up,move,sigma
    line,B1,-5438,-2536,0,0,1,0.005,0.001
    line,B2,-4078,-1902,0,0,1,0.01,0.001
    line,B3,-2719,-1268,0,0,1,0.02,0.001
    line,B4,-1359,-634,0,0,1,0.043,0.001
    line,B5,0,0,0,0,1,0.076,0.001
    line,B6,1359,634,0,0,1,0.066,0.001
    line,B7,2719,1268,0,0,1,0.033,0.001
    line,B8,4078,1902,0,0,1,0.015,0.001

- Right answer: a refusal, with exit code 3. Such a line can't tell depth from distance to one side, or which side. SPEC.md refuses to choose between "distinct, similarly good fits", and NOTES.md refuses a flat valley. The last three rows below come from fixing `--depth`. They're kilometers apart, and within 0.003 of the best misfit, against a margin of 4.
- What it did: "Accepted: no other solution was found within 4 of the best misfit", with the first row below, and exit code 0. That's on the wrong side of the line, with 12 times the true volume. It adds "The next best solution has a misfit of 4842" and "Searches: 256 finished". The only hint is that there's no covariance, since "the fit rests on a bound of --depth". `--starts 20000` accepts the same fit.

| east | north | depth | volume change | misfit |
|-|-|-|-|-|
| −739.7 | 2736.1 | 200 | 3.62918e7 | 0.363951 |
| −91.7 | 1346.8 | 2500 | 2.90285e6 | 0.364575 |
| 972.8 | −935.2 | 2500 | 2.90201e6 | 0.365658 |
| 1620.8 | −2324.4 | 200 | 3.62691e7 | 0.366352 |

The accepted fit may well be the valley's only strict minimum, but only the rounding of the places chooses it. With them given to 12 decimals, the same line is refused, with 130 rivals. Of 161 noisy lines at drawn angles, rounded to the meter, 154 were accepted, 146 of them with no warning. Of 600 exactly straight ones, 598 were refused.

**2. Minor: two kinds of blank row get a sound file refused.** NOTES.md says "Blank lines and rows of empty cells are skipped", so the right answer is the unchanged file's report. Both cases exit with 2, for a survey and for a scenes file.
- Add a line of three spaces to the end of surveys/caldera.csv: "a row has a different number of cells than the header, on line 10".
- Put `,,,,,,,,` before its header, as a spreadsheet does for an empty first row: "station: there's no column with this name". An entirely empty line there is skipped.

### Gaps for the owner to decide
These follow README.md or NOTES.md, but could hurt a user.

- **Movements that the user meant to leave out can shrink the rescaled deviations, with no warning.** README.md's advice on `--rescale` names only points and repeated rows.
  - Set caldera.csv's horizontal moves to 0. With their sigmas at 1e6, the depth's deviation is 315. With them at 1 m, the fit is the same, but it's 141, since the noise figure is 20 and not 4.
  - Give its upward moves a sigma of 1e6 and a placeholder of −9999. They still count, and the deviation is 138, against 178 when they're left out.
  - Give all its sigmas as 1e9, beside radar.csv. The noise figure goes from 26 to 50, and the deviation from 172 to 124.
- **A misfit far below the noise figure is trusted.** With `--rescale`, huddle.csv goes from "can't determine" to a depth of 4,078 ± 167, with deviations scaled by 0.0098 and no warning.
- **Sigmas that are too small hide rivals, even with `--rescale`.** With a tenth of its sigmas, twin-peaks.csv is accepted at the western peak, with a covariance. It does warn of the high misfit. The ticket asks for this.
- **The same scenes file given twice counts twice.** For radar.csv the depth's deviation goes from 168 to 119, or from 172 to 115 with `--rescale`, with no warning.
- **Searches miss minima.** Of 957 drawn cases that were accepted, 3,000 starts with another seed found a rival in 10 and a better fit in 7. Many had a high misfit or rested on a bound. `--starts 1` accepts twin-peaks.csv, and a lone station too.
- **Unfinished searches that could be rivals still leave exit code 0.** Bug 1's line, with its places to the millimeter, is accepted on the other side, with only a warning.
- **A shift that all stations share biases the fit.** Adding 1 cm to caldera.csv's upward moves takes the depth from 2,563 to 2,941 ± 156. That did bring the warning of a high misfit.

### What else was tried, and held
- 1,500 drawn surveys, scenes and mixes of them: scattered, in lines, grids and rings, with no, one or two sources, at map coordinates, and with various bounds. None crashed or went without a verdict. All 890 covariance tables had deviations within 1% of a separate model's. `--rescale` changed nothing outside the covariance, and a constant added to a scene changed no exit code.
- 37 odd or damaged forms of each kind of file, including CRLF, CR, a BOM, a row cut short, a file joined to itself, stray quotes, thousands separators, a repeated column, NaN, and sigmas of 1e±300. Also a survey read from a pipe.
- Exact fits with `--rescale`, fixed and huge bounds, and extreme `--seed`, `--max-steps` and `--margin`. A huge `--starts` exits with 102, as README.md says. One oddity: adding 1e6 to an exact scene's moves makes their rounding count as scatter, so `--rescale` gives a depth deviation of 3e-6. Adding 1,000 doesn't.
- 250,000 points with `--rescale` took 9 s, and 50,000 starts on a lone station took under 1 s.
