# Notes

## Open questions about the spec
- **What if an unfinished search already fits better than the only good solution?** It can't count as a solution, but it shows that the solution isn't the minimum. The program then accepts nothing.
- **Is a flat valley of equally good fits one solution or many?** Many: the program refuses, as it does for a lone station. Sources with no volume change are the exception. They're one solution wherever they are, and no place is reported for it.
- **Is "no source" a rival?** It is if the volume has a bound at zero, a search finishes there because no volume change helps at its start or a small move away, and its misfit is within the margin. It's only meant to be the answer if a volume change helps at no allowed position, so 1,024 positions are probed, however few `--starts` there are.
- **Should a detection be refused whenever "no source" is within the margin?** Today it isn't if the bounds allow both signs of volume change, or if no search happens to finish there. Always comparing with it would refuse more weak signals.
- **Should a fit be accepted while unfinished searches are within the margin?** It is, with a warning, since they never count as solutions. That holds even if only one search finished. The alternative is to give no answer.
- **When can't the data determine the covariance?** Here, when its matrix is singular, when a bound and not the data stops the fit, when the depth's standard deviation is as large as the depth, or when the place is so uncertain that a linear estimate would understate the depth's uncertainty, as under a straight line of levels. That's when (east variance + north variance) / (2 × distance to the nearest station) is above the depth's standard deviation.

## Rules that must always hold
1. The misfit that I'm shown is the spec's misfit for that source, and the source is inside my bounds.
2. I'm never handed one answer when a search found a better one, or a distinct one within my margin. I'm shown every such rival, and rounding error never chooses between them.
3. Searches that reach the same solution count once, so a solution is never its own rival.
4. An unfinished search is never my answer or a rival. A search has only finished if no small move within my bounds would fit better.
5. An accepted fit tells me how uncertain depth and volume are and how they trade off, or says that the data can't determine it. It never makes up a number.
6. A damaged survey is refused, and no station is silently left out.

## Other rules that a user would notice
- The same survey and options always give the same report. More `--starts` keeps the earlier searches and adds others.
- A volume change may be negative if the bounds allow it. The elastic constant must be above zero.
- A source is shown rounded, with the misfit of the unrounded one. A value that rounding would take out of its bounds is shown in full.
- A volume change that is only rounding error, left by movements that cancel out, counts as none.
- A minimum on a bound is a solution like any other, unless moving in from that bound by 0.1% of the distance to the nearest station fits better.
- A depth bound as shallow as a billionth of the survey's width lets a tiny source fit one station alone. That makes a flat valley, and so many rivals if it's within the margin.
- Sigmas that are tens of millions of times smaller than the others can make a valley too narrow to follow. The searches then don't finish, and there's no answer.
- An unfinished search that ends at a distinct fit within the margin, but no better than the best, only brings a warning.
- So does a best misfit above the 99.9th percentile of what noise would give, or a survey with no more measurements than free parameters.
- Every station needs all three movements. To leave one out, give it a huge sigma. If that's over 1,000 times both the movement and the survey's smallest sigma, it doesn't count as a measurement for those warnings.
- Extra columns are ignored. Rows with the same name or place count as separate measurements.
- Blank lines and rows of empty cells are skipped.
- A quoted cell with a line break and eight or more commas is refused, since stray quotes may have swallowed a station.
- If an option is repeated, the last one wins.
- `--starts` has no upper limit. Every search's result is kept, so billions of starts would run out of memory.
