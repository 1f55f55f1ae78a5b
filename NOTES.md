# Notes

## Rules that must always hold
1. The misfit that I'm shown is the spec's misfit for that source, and the source is inside my bounds.
2. I'm never handed one answer when a search found a better one, or a distinct one within my margin. I'm shown every such rival, and rounding error never chooses between them.
3. Searches that reach the same solution count once, so a solution is never its own rival.
4. An unfinished search is never my answer or a rival. A search has only finished if no small move within my bounds would fit better.
5. An accepted fit tells me how uncertain depth and volume are and how they trade off, or says that the data can't determine it. It never makes up a number.
6. A damaged survey or scenes file is refused, and no station or point is silently left out.
7. Adding one constant to all of a scene's moves changes only that scene's offset. Apart from rounding, it never changes the verdict, source, misfit, covariance or warnings.
8. `--rescale` never changes the source, misfit, verdict, warnings or exit code.
9. I'm never handed a source when the depth test found another depth within my margin.
10. A measurement with a sigma of 1e6 or more never raises the noise figure.

Every rule that must hold for stations holds for a scene's points too.

## Other rules that a user would notice
These are the ones that SPEC.md and README.md don't give.

### Searches and solutions
- The same files and options always give the same report. More `--starts` keeps the earlier searches and adds others. It has no upper limit, and every search's result is kept in memory.
- If an option is repeated, the last one wins, except for `--scenes`.
- A flat valley of equally good fits is many solutions, and is refused if it's within the margin. A lone station makes one. So do offsets that would make up for any allowed source, as under the middle of a ring of levels, and a depth bound as shallow as a billionth of the survey's width, which lets a tiny source fit one station alone.
- Tiny sigmas can make a valley too narrow to follow, so that the searches don't finish and there's no answer. That takes sigmas tens of millions of times smaller than the rest, or two in one scene that are 100,000 times smaller. One such point is harmless, since it just sets the offset.
- A minimum on a bound is a solution like any other, unless moving in from that bound by 0.1% of the distance to the nearest station fits better.
- "No source" is only a rival if the volume has a bound at zero, a search finishes there because no volume change helps at its start or a small move away, and its misfit is within the margin. A detection isn't otherwise compared with it. It's only meant to be the answer if a volume change helps at no allowed position, however few `--starts` there are.
- A volume change that is only rounding error, left by movements that cancel out, counts as none.
- A scene's offset has no bounds, is fitted even for no source, and plays no part in whether two fits are the same.

### The report
- A source is shown rounded, with the misfit of the unrounded one. A value that rounding would take out of its bounds is shown in full. No place is shown for a fit with no volume change.
- Three things bring a warning, but no refusal: a best misfit above the 99.9th percentile of what noise would give, a noise figure of zero or less, and an unfinished search that ends at a distinct fit within the margin but no better than the best, even if only one search finished.
- Besides a sigma of 1e6 or more, in whatever unit, a station's movement is left out of the noise figure by a sigma that's over 1,000 times both the movement and the survey's smallest sigma. That doesn't apply to points, and a point's sigma is never the survey's smallest. A scene whose points are all left out has no offset to count.
- Of a scene's points whose errors are equal in size at two decimals, the first is shown as the worst.

### The covariance
- The place is too uncertain for a covariance when (east variance + north variance) / (2 × distance to the nearest station) is above the depth's standard deviation, since a linear estimate would then understate the depth's uncertainty.
- With `--rescale`, that and the depth's own limit go by the scaled variances, so the option can also bring a table where there was none.
- A fit is exact if its misfit is too small for a search to tell from zero, which usually means errors of about a billionth of the movements. So is one whose misfit could all be the rounding of a scene's moves, at 16 digits, as when they share a large constant. A left-out value's misfit can be more than that, even with 0 as its placeholder.
- No source, a bound or a singular matrix is given as the reason before a lack of scatter is.

### The depth test
- It applies whatever the reason for having no covariance, a fixed volume included. A held depth that's exactly on a bound is tried, and a held fit with no volume change counts like any other.
- Each held depth gets the searches that fixing `--depth` would run, and one more from the fit's own place. One that doesn't finish is no evidence, and brings no warning.
- The warnings go by the fit that was tested, even if a held fit is better.

### Files
- Extra columns are ignored, even if they share a name, but a repeated required column is refused. Rows with the same name or place count as separate measurements.
- A blank row is skipped however many cells it has, and before the header too. Line numbers in messages still count it.
- A quoted cell with a line break and eight or more commas is refused, since stray quotes may have swallowed a row.
- A survey has to have a station, and a scenes file a point. A message about a scenes file names the file, and the line if there is one. A scene that tells nothing is refused by name.
- Scene names have to match exactly, but for spaces around them. A look whose length is from 0.99 to 1.01 is used as given.
