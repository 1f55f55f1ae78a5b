// What counts toward the misfit that noise alone would give.
import server/scenarios
import ./command { invert, with_tool }
import ./printed { accepted }
import ./samples { caldera, header, narrow, radar }

test "movements that are left out don't count toward the misfit that noise gives" with scenarios {
  with_tool(() => {
    levels = caldera.replace("0.002,0.002,0.005", "1e9,1e9,0.0025")
    run = invert(levels)
    expect run.stdout.contains("Noise alone would give a misfit of about 4.")
    expect run.stdout.contains("Warning: the best misfit is far above that.")
  })
}

// The smallest sigma is 0.002, so the 2 counts and the 2.5 doesn't.
test "a movement is left out by a sigma that's over 1,000 times the smallest" with scenarios {
  with_tool(() => {
    partial = caldera.replace("0.0086,0.0081,0.0164,0.002,0.002", "0,0,0.0164,2,2.5")
    expect invert(partial, options: "{narrow} --rescale") == accepted("""
      Accepted: no other solution was found within 4 of the best misfit.

       east   north   depth  volume change   misfit  searches
      261.2  -222.1  2530.7    1.99727e+06  19.3084       256

      depth standard deviation        151.631
      volume standard deviation       184623
      depth-volume covariance         2.64645e+07
      depth-volume correlation        0.945345
      extra volume per unit of depth  1151.03
      deviations scaled by            1.00808

      Stations that fit worst, as (predicted - measured) / uncertainty:
      station  east  north     up
      PASS     0.00   0.00  -2.40
      LAKE     1.32   1.42  -0.21
      FARM     0.10   0.27   1.53

      Noise alone would give a misfit of about 19.
      Searches: 256 finished.

      """)
  })
}

test "measurements with a sigma of 1e6 don't shrink the rescaled deviations" with scenarios {
  with_tool(() => {
    var stations = "{header}", points = "{radar}"
    for line in caldera.lines()[1..] {
      stations += "{line.split(',').list()[..5].join(",")},-9999,0.002,0.002,1000000\n"
    }

    for at in 0..10 {
      points += "ascending,M{at},{500 * at},100,-0.61,-0.11,0.78,0,1000000\n"
    }

    expect invert(stations, scenes: [points], options: "{narrow} --rescale") == accepted("""
      Accepted: no other solution was found within 4 of the best misfit.

       east   north   depth  volume change   misfit  searches
      326.3  -246.3  2605.0    2.07407e+06  37.6396       256

      depth standard deviation        120.011
      volume standard deviation       131819
      depth-volume covariance         1.49255e+07
      depth-volume correlation        0.94348
      extra volume per unit of depth  1036.31
      deviations scaled by            0.946668

      Stations that fit worst, as (predicted - measured) / uncertainty:
      station   east  north    up
      LAKE      1.35   1.16  0.01
      SUMMIT   -1.26  -1.08  0.01
      RIM       0.02   1.22  0.01

      Scenes, with each worst point's (predicted - measured) / uncertainty:
      scene       points      offset   misfit  worst point  error
      ascending       26  -0.0121846  11.7926  A13          -1.46
      descending      16   0.0307789   16.779  D1           -2.62

      Noise alone would give a misfit of about 42.
      Searches: 256 finished.

      """)
  })
}

test "--rescale counts no fixed parameter, and no movement that's left out" with scenarios {
  with_tool(() => {
    partial = header + """
      SUMMIT,0,0,-0.0063,0.0088,0.0744,0.001,0.001,0.003
      RIM,2000,500,0.0256,0.009,0.0401,0.001,0.001,0.003
      LAKE,-1500,1800,-0.0194,0.0164,0.0251,0.001,0.001,0.003
      RIDGE,-2500,-1000,0,0,0.0165,1000,1000,0.003
      FARM,900,-3200,0.0047,-0.0234,0.0118,0.001,0.001,0.003

      """

    options = "{narrow} --east 300:300 --north -200:-200 --rescale"
    expect invert(partial, options: options) == accepted("""
      Accepted: no other solution was found within 4 of the best misfit.

       east   north   depth  volume change   misfit  searches
      300.0  -200.0  2485.8    1.91352e+06  39.7039       256

      depth standard deviation        168.706
      volume standard deviation       216989
      depth-volume covariance         3.48149e+07
      depth-volume correlation        0.951035
      extra volume per unit of depth  1223.22
      deviations scaled by            1.89985

      Stations that fit worst, as (predicted - measured) / uncertainty:
      station   east  north     up
      SUMMIT   -2.35  -3.04  -0.92
      LAKE      2.67   2.18  -0.67
      FARM     -0.23   1.03   2.25

      Noise alone would give a misfit of about 11.
      Warning: the best misfit is far above that. Check the model, bounds and uncertainties.
      Searches: 256 finished.

      """)
  })
}

test "--rescale counts each scene's offset as a free parameter" with scenarios {
  with_tool(() => {
    points = radar.replace(",0.002\n", ",0.001\n")
    expect invert(scenes: [points], options: "{narrow} --rescale") == accepted("""
      Accepted: no other solution was found within 4 of the best misfit.

       east   north   depth  volume change   misfit  searches
      374.3  -233.7  2475.6    1.94369e+06  108.807       256

      depth standard deviation        172.124
      volume standard deviation       164353
      depth-volume covariance         2.64926e+07
      depth-volume correlation        0.936493
      extra volume per unit of depth  894.213
      deviations scaled by            2.0457

      Scenes, with each worst point's (predicted - measured) / uncertainty:
      scene       points      offset   misfit  worst point  error
      ascending       16  -0.0117185  42.2675  A13          -3.04
      descending      16   0.0312515  66.5397  D1           -4.83

      Noise alone would give a misfit of about 26.
      Warning: the best misfit is far above that. Check the model, bounds and uncertainties.
      Searches: 256 finished.

      """)
  })
}
