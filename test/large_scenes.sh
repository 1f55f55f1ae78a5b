#!/bin/sh
# Runs the built program on 100,000 exact points in map coordinates, in 2 scenes and in 5,000.
set -e

for scenes in 2 5000; do
  # Scene number n has an offset of (n + 1) / 100.
  awk -v scenes=$scenes 'BEGIN {
    print "scene,point,east,north,look_east,look_north,look_up,move,sigma"
    for (at = 0; at < 100000; at++) {
      east = 495000 + 25 * int(at / 250)
      north = 4145000 + 40 * (at % 250)
      x = east - 500300
      y = north - 4149800
      scale = 2e6 * 0.25 / (x * x + y * y + 2500 * 2500) ^ 1.5
      scene = at % scenes
      look_east = scene % 2 ? 0.62 : -0.61
      move = scale * (look_east * x - 0.11 * y + 0.78 * 2500) + (scene + 1) / 100
      printf "S%d,P%d,%d,%d,%g,-0.11,0.78,%.14g,0.002\n", scene, at, east, north, look_east, move
    }
  }' > scenes.csv

  "$PROGRAM" --scenes scenes.csv --elastic 0.25 --margin 4 \
    --east 490000:510000 --north 4140000:4160000 --depth 200:10000 --volume 0:1e8 > report
  head -n 15 report
  grep -q '^500300.0  4149800.0  2500.0  *2e+06 ' report

  # Every scene has a row, in order, with all of its points and its own offset.
  awk -v scenes=$scenes '
    $1 == "S" (rows + 0) && $2 == 100000 / scenes && $3 == (rows + 1) / 100 { rows++ }
    END { exit rows != scenes }
  ' report

  grep -q "misfit of about $((100000 - scenes - 4))\." report
done
