#!/bin/sh
# Runs the built program on an exact survey of 10,000 stations in map coordinates.
set -e

awk 'BEGIN {
  print "station,east,north,move_east,move_north,move_up,sigma_east,sigma_north,sigma_up"
  for (row = 0; row < 100; row++) for (column = 0; column < 100; column++) {
    east = 495000 + 100 * column
    north = 4145000 + 100 * row
    x = east - 500300
    y = north - 4149800
    scale = 2e6 * 0.25 / (x * x + y * y + 2500 * 2500) ^ 1.5
    printf "S%d-%d,%d,%d,%.12g,%.12g,%.12g,0.002,0.002,0.005\n",
      row, column, east, north, scale * x, scale * y, scale * 2500
  }
}' > survey.csv

invert() {
  "$PROGRAM" --elastic 0.25 --margin 4 \
    --east 490000:510000 --north 4140000:4160000 --depth 200:10000 --volume 0:1e8 "$@"
}

invert survey.csv > first
cat first
grep -q '^500300.0  4149800.0  2500.0  *2e+06 ' first

# Every station counts: 30,000 measurements, less four parameters.
grep -q 'misfit of about 29996\.' first

# The searches run on several cores, which mustn't change the report.
invert survey.csv > second
cmp first second

invert survey.csv --rescale > exact
grep -q 'the fit is exact' exact

# Every upward movement is put out by three sigmas, in a checkerboard that no source can mimic. The
# misfit is then 90,000, and the square root of 90,000 / 29,996 is 1.73217.
awk -F, -v OFS=, 'NR > 1 { $6 += ($2 + $3) % 200 ? 0.015 : -0.015 } { print }' survey.csv > noisy.csv
invert noisy.csv --rescale > rescaled
grep -q '^deviations scaled by  *1\.73217$' rescaled

# Blank rows and repeated extra columns change nothing.
awk 'NR % 100 == 1 { print ",,"; print " \t" } { print $0 ",flag,flag" }' survey.csv > untidy.csv
invert untidy.csv > third
cmp first third

# With the upward movements left out, 20,000 measurements remain.
awk -F, -v OFS=, 'NR > 1 { $6 = -9999; $9 = 1e6 } { print }' survey.csv > partial.csv
invert partial.csv > partial
grep -q 'misfit of about 19996\.' partial

# Sigmas of 1 drown the signal, so the fit on this bound is no better than one at half its depth.
awk -F, -v OFS=, 'NR > 1 { $7 = $8 = $9 = 1 } { print }' survey.csv > faint.csv
code=0
invert faint.csv --depth 200:2000 > doubted || code=$?
[ "$code" = 3 ]
grep -q '^Refused: fits at very different depths' doubted
grep -q ' 1000\.0 ' doubted

code=0
invert missing.csv 2> errors || code=$?
[ "$code" = 2 ]
grep -q 'missing.csv.*no such file' errors
