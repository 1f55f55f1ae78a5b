# Notes

## Rules that must always hold
1. The misfit that I'm shown is the spec's misfit for that source, and the source is inside my bounds.
2. I'm never handed one answer when a search found a better one, or a distinct one within my margin. I'm shown every such rival, and rounding error never chooses between them.
3. Searches that reach the same solution count once, so a solution is never its own rival.
4. An unfinished search is never my answer or a rival. A search has only finished if no small move within my bounds would fit better.
5. An accepted fit tells me how uncertain depth and volume are and how they trade off, or says that the data can't determine it. It never makes up a number.
6. A damaged survey or scenes file is refused, and no station or point is silently left out.
7. Adding one constant to all of a scene's moves changes only that scene's offset. Apart from rounding, it never changes the verdict, source, misfit, covariance or warnings.
8. `--rescale` never changes the source, misfit, verdict, warnings or exit code.
9. I'm never handed a source when the depth test found another depth within my margin.
10. A measurement with a sigma of 1e6 or more never raises the noise figure.

Every rule that must hold for stations holds for a scene's points too.

## Other rules that a user would notice
- If an unfinished search already fits better than the only good solution, nothing is accepted.
- A flat valley of equally good fits is many solutions, and is refused, as for a lone station. Sources with no volume change are the exception. They're one solution wherever they are, and no place is reported for it.
- "No source" is a rival if the volume has a bound at zero, a search finishes there because no volume change helps at its start or a small move away, and its misfit is within the margin. A detection isn't otherwise compared with it. It's only meant to be the answer if a volume change helps at no allowed position, so 1,024 positions are probed, however few `--starts` there are.
- The data can't determine the covariance when its matrix is singular, when a bound and not the data stops the fit, when the depth's standard deviation is as large as the depth, or when the place is so uncertain that a linear estimate would understate the depth's uncertainty. That's when (east variance + north variance) / (2 × distance to the nearest station) is above the depth's standard deviation.
- The same survey and options always give the same report. More `--starts` keeps the earlier searches and adds others.
- A volume change may be negative if the bounds allow it. The elastic constant must be above zero.
- A source is shown rounded, with the misfit of the unrounded one. A value that rounding would take out of its bounds is shown in full.
- A volume change that is only rounding error, left by movements that cancel out, counts as none.
- A minimum on a bound is a solution like any other, unless moving in from that bound by 0.1% of the distance to the nearest station fits better.
- A depth bound as shallow as a billionth of the survey's width lets a tiny source fit one station alone. That makes a flat valley, and so many rivals if it's within the margin.
- Sigmas that are tens of millions of times smaller than the others can make a valley too narrow to follow. The searches then don't finish, and there's no answer.
- An unfinished search that ends at a distinct fit within the margin, but no better than the best, only brings a warning, even if only one search finished.
- So does a best misfit above the 99.9th percentile of what noise would give, or a survey with no more measurements than free parameters.
- Every station needs all three movements. One whose sigma is 1e6 or more, in whatever unit, doesn't count as a measurement for the noise figure and those warnings. Nor does one whose sigma is over 1,000 times both the movement and the survey's smallest sigma.
- Extra columns are ignored, even if they share a name, but a repeated required column is refused. Rows with the same name or place count as separate measurements.
- A row is blank if its cells hold nothing but spaces and tabs, however many cells it has. Blank rows are skipped, before the header too, but line numbers in messages still count them.
- A quoted cell with a line break and eight or more commas is refused, since stray quotes may have swallowed a station.
- If an option is repeated, the last one wins, except that every `--scenes` file is read.
- `--starts` has no upper limit. Every search's result is kept, so billions of starts would run out of memory.

### The depth test
- It applies whatever the reason for having no covariance, a fixed volume included. A held depth that's exactly on a bound is tried, and a tie is within any margin.
- Each held depth gets the searches that fixing `--depth` would run, and one more from the fit's own place. One that doesn't finish is no evidence, and brings no warning.
- A held fit with no volume change counts like any other, and no place is shown for it.
- The fit that was tested is listed first, and the warnings go by it, even if a held fit is better.

### Scenes
- A run needs a survey, a scenes file or both. Stations and points are fitted together, under the same bounds, margin, verdicts and exit codes.
- Rows with exactly the same scene name, ignoring spaces around it, form one scene, whichever file they're in.
- A point's prediction is the dot product of its look and the ground's movement, plus its scene's offset. That's the unbounded offset that fits best for the source, even for "no source". Stations have none.
- Points count as stations wherever a rule speaks of the nearest station or of looking under stations. Offsets play no part in whether two fits are the same.
- The covariance allows for the offsets being unknown.
- For the misfit that noise would give, and its warnings, each point with a sigma below 1e6 is one measurement, and each scene that has such a point has one free parameter, its offset. A point's sigma is never "the survey's smallest".
- A scene whose moves are all equal shows no movement, exactly as if they were all zero.
- If the offsets would make up for any allowed source, as when `--east` and `--north` fix it under the middle of a ring of levels, that's a flat valley, and is refused.
- One point with a tiny sigma is harmless, since it just sets the offset. Two in one scene, with sigmas 100,000 times smaller than the rest, can make a valley too narrow to follow.
- A scenes file is read as strictly as a survey, and has to have a point. A blank scene name is refused too, and so is a look whose length is outside 0.99 to 1.01, or whose `look_up` is below zero. Other looks are used as given. The message names the file, and the line if there is one.
- A scene whose points all share one place and look is refused, by name.
- An accepted report lists the scenes in order of first appearance. Of points whose errors are equal in size at two decimals, the first is shown as the worst.

### Rescaling
- `--rescale` multiplies an accepted fit's covariance by the best misfit over the misfit that noise alone would give, whether that's above or below 1. The table's last row is the square root of that ratio. Nothing outside the covariance's section changes.
- A left-out value's own misfit counts as scatter, so a placeholder such as −9999 stops an otherwise exact fit from being called exact.
- Whether the depth or the place is too uncertain for a covariance goes by the scaled variances. So the option can take the table away, or bring one where there was none.
- With no more measurements than free parameters, or an exact fit, the data can't determine the scaled covariance. A fit is exact if its misfit is too small for a search to tell from zero, which usually means errors of about a billionth of the movements. So is one whose misfit could all be the rounding of a scene's moves, at 16 digits, as when they share a large constant. No source, a bound or a singular matrix is given as the reason first.
