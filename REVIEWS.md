# Reviews

## 2027-01-06, at 5cf2a7e
Unless others are given, the options are README.md's:

    --elastic 0.2387 --margin 4 --east -8000:8000 --north -8000:8000 --depth 200:10000 --volume 0:1e8

### Bugs
**1. A straight line of levels gets one wrong source, accepted with no warning.** Give this file to `--scenes`. It's a line at 25° to east, with places rounded to the meter and moves to the millimeter, made from 3e6 m³ at (1000, −1000), 2,500 m deep.

    scene,point,east,north,look_east,look_north,look_up,move,sigma
    line,B1,-5438,-2536,0,0,1,0.005,0.001
    line,B2,-4078,-1902,0,0,1,0.01,0.001
    line,B3,-2719,-1268,0,0,1,0.02,0.001
    line,B4,-1359,-634,0,0,1,0.043,0.001
    line,B5,0,0,0,0,1,0.076,0.001
    line,B6,1359,634,0,0,1,0.066,0.001
    line,B7,2719,1268,0,0,1,0.033,0.001
    line,B8,4078,1902,0,0,1,0.015,0.001

- Right answer: a refusal, with exit code 3. Such a line can't tell depth from distance to one side, or which side. SPEC.md refuses to choose between "distinct, similarly good fits", and NOTES.md refuses a flat valley. The last three rows below come from fixing `--depth`. They're kilometers apart, and within 0.003 of the best misfit, against a margin of 4.
- What it did: "Accepted: no other solution was found within 4 of the best misfit", with the first row below, and exit code 0. That's on the wrong side of the line, with 12 times the true volume. It adds "The next best solution has a misfit of 4842" and "Searches: 256 finished". The only hint is that there's no covariance, since "the fit rests on a bound of --depth". `--starts 20000` accepts the same fit.

| east | north | depth | volume change | misfit |
|-|-|-|-|-|
| −739.7 | 2736.1 | 200 | 3.62918e7 | 0.363951 |
| −91.7 | 1346.8 | 2500 | 2.90285e6 | 0.364575 |
| 972.8 | −935.2 | 2500 | 2.90201e6 | 0.365658 |
| 1620.8 | −2324.4 | 200 | 3.62691e7 | 0.366352 |

The accepted fit may well be the valley's only strict minimum, but only the rounding of the places chooses it. With them given to 12 decimals, the same line is refused, with 130 rivals. Of 161 noisy lines at drawn angles, rounded to the meter, 154 were accepted, 146 of them with no warning. Of 600 exactly straight ones, 598 were refused.

**2. Minor: two kinds of blank row get a sound file refused.** NOTES.md says "Blank lines and rows of empty cells are skipped", so the right answer is the unchanged file's report. Both cases exit with 2, for a survey and for a scenes file.
- Add a line of three spaces to the end of surveys/caldera.csv: "a row has a different number of cells than the header, on line 10".
- Put `,,,,,,,,` before its header, as a spreadsheet does for an empty first row: "station: there's no column with this name". An entirely empty line there is skipped.

### Gaps for the owner to decide
These follow README.md or NOTES.md, but could hurt a user.

- **Movements that the user meant to leave out can shrink the rescaled deviations, with no warning.** README.md's advice on `--rescale` names only points and repeated rows.
  - Set caldera.csv's horizontal moves to 0. With their sigmas at 1e6, the depth's deviation is 315. With them at 1 m, the fit is the same, but it's 141, since the noise figure is 20 and not 4.
  - Give its upward moves a sigma of 1e6 and a placeholder of −9999. They still count, and the deviation is 138, against 178 when they're left out.
  - Give all its sigmas as 1e9, beside radar.csv. The noise figure goes from 26 to 50, and the deviation from 172 to 124.
- **A misfit far below the noise figure is trusted.** With `--rescale`, huddle.csv goes from "can't determine" to a depth of 4,078 ± 167, with deviations scaled by 0.0098 and no warning.
- **Sigmas that are too small hide rivals, even with `--rescale`.** With a tenth of its sigmas, twin-peaks.csv is accepted at the western peak, with a covariance. It does warn of the high misfit. The ticket asks for this.
- **The same scenes file given twice counts twice.** For radar.csv the depth's deviation goes from 168 to 119, or from 172 to 115 with `--rescale`, with no warning.
- **Searches miss minima.** Of 957 drawn cases that were accepted, 3,000 starts with another seed found a rival in 10 and a better fit in 7. Many had a high misfit or rested on a bound. `--starts 1` accepts twin-peaks.csv, and a lone station too.
- **Unfinished searches that could be rivals still leave exit code 0.** Bug 1's line, with its places to the millimeter, is accepted on the other side, with only a warning.
- **A shift that all stations share biases the fit.** Adding 1 cm to caldera.csv's upward moves takes the depth from 2,563 to 2,941 ± 156. That did bring the warning of a high misfit.

### What else was tried, and held
- 1,500 drawn surveys, scenes and mixes of them: scattered, in lines, grids and rings, with no, one or two sources, at map coordinates, and with various bounds. None crashed or went without a verdict. All 890 covariance tables had deviations within 1% of a separate model's. `--rescale` changed nothing outside the covariance, and a constant added to a scene changed no exit code.
- 37 odd or damaged forms of each kind of file, including CRLF, CR, a BOM, a row cut short, a file joined to itself, stray quotes, thousands separators, a repeated column, NaN, and sigmas of 1e±300. Also a survey read from a pipe.
- Exact fits with `--rescale`, fixed and huge bounds, and extreme `--seed`, `--max-steps` and `--margin`. A huge `--starts` exits with 102, as README.md says. One oddity: adding 1e6 to an exact scene's moves makes their rounding count as scatter, so `--rescale` gives a depth deviation of 3e-6. Adding 1,000 doesn't.
- 250,000 points with `--rescale` took 9 s, and 50,000 starts on a lone station took under 1 s.
