// These tests run the command on timed designs, and expect what it prints, figure for figure.
import server/scenarios { CommandResult, run_command }
import ./detector { Nanoseconds }
import ./geometry { Extent }
import ./main { with_tool, write_design }
import ./testing/drafts {
  Draft, SensorDraft, both_ends, cube, target, timed_bar, two_ended, whole_cube,
}
import ./testing/printed { section }
import ./testing/words { limit_warning, luck_warning, rough_warning, too_close }

test "a timed design's report has a table of event timing, and the timing target" with scenarios {
  with_tool(() => {
    write_design("bar.json", timed_bar())
    expect run_command("report bar.json --photons 7500 --along 3 --across 2") == CommandResult {
      exit_code: 0,
      stdout: """
        A 600 x 20 x 10 mm bar, tested at 3 x 2 positions with 7,500 photons each (seed 1)

        Light along the bar: the share that enters a sensor, and photoelectrons per event (* is dim)
          x mm  collected   y=5   y=15
           100     37.76%  74.6   75.3   ##############################
           300     35.66%  70.7   75.1   ##############################
           500     37.28%  75.0   75.1   ##############################

        Arrival times at sensor "near", in ns
          x mm  photoelectrons  sample  first  mean  spread
           100            46.7    1400   0.54  2.83    2.08
           300            35.9    1078   1.61  4.23    2.19
           500            30.2     907   2.64  5.45    2.31

        Arrival times at sensor "far", in ns
          x mm  photoelectrons  sample  first  mean  spread
           100            28.3     848   2.67  5.61    2.30
           300            37.0    1110   1.63  4.19    2.08
           500            44.8    1344   0.55  2.92    2.18

        Event timing at a trigger of 3 (* is poorly timed)
          x mm  events timed  time ns  resolution ns  difference ns  position mm
           100       100.00%    2.090          0.148         -2.516         23.8
           300       100.00%    2.122          0.136          0.025         21.9
           500       100.00%    2.078          0.143          2.450         23.0

        Fates
          detected                            6687   14.86%
          entered a sensor undetected         9918   22.04%
          absorbed in the plastic             5133   11.41%
          absorbed by the wrap               23262   51.69%
          escaped                                0    0.00%
          reached the bounce limit of 10000      0    0.00%
          all photons                        45000  100.00%

        Dim regions, where too many events would be missed
          none

        PASS
          The target is to detect 99% of events at a threshold of 10, which takes 18.8 photoelectrons on average.
          The dimmest position, x=300 y=5 mm, gives 70.7 and detects 100.00%.
          The timing target is 0.25 ns. Poorly timed slices: 0 of 3.

        """,
    }
  })
}

test "a design with enough light fails for one slice's resolution" with scenarios {
  with_tool(() => {
    ground = two_ended(:ground, :ptfe)
    write_design("ground.json", ground.timed(both_ends, trigger: 2, resolution_ns: 0.6))
    expect run_command("report ground.json --photons 3000 --along 5 --across 1") == CommandResult {
      exit_code: 1,
      stdout: """
        A 600 x 20 x 10 mm bar, tested at 5 x 1 positions with 3,000 photons each (seed 1)

        Light along the bar: the share that enters a sensor, and photoelectrons per event (* is dim)
          x mm  collected   y=10
            60     50.00%   96.8   ############################
           180     32.67%   65.8   ###################
           300     28.47%   60.2   ##################
           420     32.63%   63.2   ###################
           540     49.23%  104.0   ##############################

        Arrival times at sensor "near", in ns
          x mm  photoelectrons  sample  first  mean  spread
            60            87.3     524   0.37  3.91    2.78
           180            49.0     294   1.01  5.39    3.27
           300            30.8     185   1.71  6.53    3.76
           420            15.2      91   2.84  8.28    4.52
           540             9.2      55   3.43  8.40    3.72

        Arrival times at sensor "far", in ns
          x mm  photoelectrons  sample  first  mean  spread
            60             9.5      57   4.61  8.75    3.10
           180            16.8     101   2.59  7.88    4.60
           300            29.3     176   1.70  6.10    3.14
           420            48.0     288   1.12  5.42    3.46
           540            94.8     569   0.35  3.69    2.71

        Event timing at a trigger of 2 (* is poorly timed)
          x mm  events timed  time ns  resolution ns  difference ns  position mm
            60        99.92%    3.350          0.518         -5.608         48.2
           180       100.00%    2.558          0.348         -2.088         32.3
           300       100.00%    2.412          0.250          0.068         23.3
           420       100.00%    2.789          0.386          2.588         35.9
           540        99.89%    2.935          0.731          4.953         68.0  *

        Fates
          detected                            2340   15.60%
          entered a sensor undetected         3450   23.00%
          absorbed in the plastic             4011   26.74%
          absorbed by the wrap                5199   34.66%
          escaped                                0    0.00%
          reached the bounce limit of 10000      0    0.00%
          all photons                        15000  100.00%

        Dim regions, where too many events would be missed
          none

        FAIL
          The target is to detect 99% of events at a threshold of 10, which takes 18.8 photoelectrons on average.
          The dimmest position, x=300 y=10 mm, gives 60.2 and detects 100.00%.
          The timing target is 0.6 ns. Poorly timed slices: 1 of 5.
          {rough_warning}

        """,
    }
  })
}

fn painted_bar(length_mm: Extent) -> Draft {
  var draft = two_ended(wrap: :white_paint)
  draft.bar.length_mm = length_mm
  draft.target.threshold_photoelectrons = 3
  draft
}

test "a lone end pools its sensors, and fails where it misses too many events" with scenarios {
  painted = Draft {
    ..painted_bar(length_mm: 240),
    sensors: [
      SensorDraft { name: "a", face: :left, y_mm: [0, 10], efficiency: 0.4 },
      SensorDraft { name: "b", face: :left, y_mm: [10, 20], efficiency: 0.4 },
      SensorDraft { name: "far", face: :right, efficiency: 0.4 },
    ],
  }

  with_tool(() => {
    write_design("painted.json", painted.timed([["b", "a"]], trigger: 2, resolution_ns: 2))
    expect run_command("report painted.json --photons 4000 --along 4 --across 1") == CommandResult {
      exit_code: 1,
      stdout: """
        A 240 x 20 x 10 mm bar, tested at 4 x 1 positions with 4,000 photons each (seed 1)

        Light along the bar: the share that enters a sensor, and photoelectrons per event (* is dim)
          x mm  collected  y=10
            30     28.98%  55.8   #############################
            90      6.40%  11.5   ######
           150      6.45%  11.4   ######
           210     28.85%  57.8   ##############################

        Arrival times at sensor "a", in ns
          x mm  photoelectrons  sample  first  mean  spread
            30            28.4     227   0.23  2.99    2.17
            90             4.6      37   0.60  3.50    1.77
           150             0.8       6   1.57  5.52    3.58
           210             0.3       2   3.72  4.14    0.60

        Arrival times at sensor "b", in ns
          x mm  photoelectrons  sample  first  mean  spread
            30            26.4     211   0.28  3.15    2.49
            90             3.9      31   0.97  3.66    2.00
           150             0.9       7   1.56  4.43    2.13
           210             0.3       2   3.56  4.91    1.90

        Arrival times at sensor "far", in ns
          x mm  photoelectrons  sample  first  mean  spread
            30             1.0       8   1.87  4.42    2.85
            90             3.0      24   1.32  4.36    2.19
           150             9.8      78   0.78  3.46    2.00
           210            57.3     458   0.18  2.59    2.05

        Event timing at a trigger of 2 (* is poorly timed)
          x mm  events timed  time ns  resolution ns  difference ns  position mm
            30       100.00%    0.503          0.128              -            -
            90        99.81%    2.056          0.765              -            -
           150        48.31%    5.486          2.509              -            -  *
           210         9.02%    4.965          1.089              -            -  *

        Fates
          detected                            1091    6.82%
          entered a sensor undetected         1736   10.85%
          absorbed in the plastic             1420    8.88%
          absorbed by the wrap               11753   73.46%
          escaped                                0    0.00%
          reached the bounce limit of 10000      0    0.00%
          all photons                        16000  100.00%

        Dim regions, where too many events would be missed
          none

        FAIL
          The target is to detect 99% of events at a threshold of 3, which takes 8.4 photoelectrons on average.
          The dimmest position, x=150 y=10 mm, gives 11.4 and detects 99.91%.
          The timing target is 2 ns. Poorly timed slices: 2 of 4.
          {rough_warning}

        """,
    }
  })
}

test "slices with too few photons have no figures, and are left out of the slope" with scenarios {
  reversed = painted_bar(length_mm: 300).timed([["far"], ["near"]], trigger: 1, resolution_ns: 2)
  with_tool(() => {
    write_design("reversed.json", reversed)
    expect run_command("report reversed.json --photons 500 --along 6 --across 1") == CommandResult {
      exit_code: 1,
      stdout: """
        A 300 x 20 x 10 mm bar, tested at 6 x 1 positions with 500 photons each (seed 1)

        Light along the bar: the share that enters a sensor, and photoelectrons per event (* is dim)
          x mm  collected  y=10
            25     32.80%  80.0   ##############################
            75      7.00%  21.0   ########
           125      4.00%   9.0   ####
           175      2.40%   5.0*  ##
           225      9.20%  23.0   #########
           275     37.60%  68.0   ##########################

        Arrival times at sensor "near", in ns
          x mm  photoelectrons  sample  first  mean  spread
            25            80.0      80   0.17  2.82    2.11
            75            21.0      21   1.30  3.85    2.55
           125             7.0       7   1.26  4.64    2.02
           175             1.0       1      -     -       -
           225             2.0       2   8.80  9.01    0.29
           275             0.0       0      -     -       -

        Arrival times at sensor "far", in ns
          x mm  photoelectrons  sample  first  mean  spread
            25             0.0       0      -     -       -
            75             0.0       0      -     -       -
           125             2.0       2   2.69  6.71    5.69
           175             4.0       4   2.18  3.21    1.09
           225            21.0      21   1.33  3.80    1.81
           275            68.0      68   0.33  2.71    2.37

        Event timing at a trigger of 1 (* is poorly timed)
          x mm  events timed  time ns  resolution ns  difference ns  position mm
            25         0.00%        -              -              -            -  *
            75         0.00%        -              -              -            -  *
           125        86.39%    3.456          1.889          2.797         36.6  *
           175        62.05%        -              -              -            -  *
           225        86.47%    5.156          0.119         -7.517          2.3  *
           275         0.00%        -              -              -            -  *

        Fates
          detected                            206    6.87%
          entered a sensor undetected         259    8.63%
          absorbed in the plastic             250    8.33%
          absorbed by the wrap               2285   76.17%
          escaped                               0    0.00%
          reached the bounce limit of 10000     0    0.00%
          all photons                        3000  100.00%

        Dim regions, where too many events would be missed
          x mm        y mm     fewest photoelectrons  events detected
          150 to 200  0 to 20                    5.0           87.53%

        FAIL
          The target is to detect 99% of events at a threshold of 3, which takes 8.4 photoelectrons on average.
          The dimmest position, x=175 y=10 mm, gives 5.0 and detects 87.53%.
          The timing target is 2 ns. Poorly timed slices: 6 of 6.
          {luck_warning}
          {rough_warning}

        """,
    }
  })
}

// Its light all arrives at once at its one end, so its resolution is its jitter.
fn speck(photons_per_event: Int, trigger: Int, resolution_ns: Nanoseconds) -> Draft {
  cube(target(photons_per_event, threshold: 1, percent: 87.534), side_mm: 0.01, decay_time_ns: 0)
    .timed(whole_cube, trigger, resolution_ns, jitter_ns: 0.1)
}

test "a comparison ranks by the verdict with timing, and shows each design's timing"
    with scenarios {
  with_tool(() => {
    write_design("never.json", speck(5, trigger: 12, resolution_ns: 0.2))
    write_design("seldom.json", speck(5, trigger: 11, resolution_ns: 0.2))
    write_design("jittery.json", speck(20, trigger: 3, resolution_ns: 0.099))
    write_design("enough.json", speck(5, trigger: 3, resolution_ns: 0.2))
    expect run_command(
      "compare never.json seldom.json jittery.json enough.json --photons 599 --along 1 --across 1"
    )
      == CommandResult {
        exit_code: 1,
        stdout: """
          Designs tested at 1 x 1 positions with 599 photons each (seed 1)
            design        verdict  collected  mean p.e.  dimmest p.e.  events detected  spread ns  at bounce limit  events timed  resolution ns
            enough.json   PASS       100.00%        5.0           5.0           99.33%       0.00                0       87.535%          0.100
            jittery.json  FAIL       100.00%       20.0          20.0          100.00%       0.00                0       100.00%          0.100
            never.json    FAIL       100.00%        5.0           5.0           99.33%       0.00                0         0.55%              -
            seldom.json   FAIL       100.00%        5.0           5.0           99.33%       0.00                0         1.37%          0.100
            jittery.json: {rough_warning}
            {too_close("never.json", "seldom.json")}

          """,
      }
  })
}

test "among timed designs, an untimed one has dashes, and each design has its own warnings"
    with scenarios {
  with_tool(() => {
    mirrored = two_ended(wrap: :mirror_film)
    write_design("strict.json", mirrored.timed(both_ends, trigger: 3, resolution_ns: 0.1))
    write_design("untimed.json", two_ended(wrap: :black_paper))
    write_design("bar.json", timed_bar())
    expect run_command(
      "compare strict.json untimed.json bar.json --photons 2000 --along 3 --across 1 --bounce-limit 60"
    )
      == CommandResult {
        exit_code: 1,
        stdout: """
          Designs tested at 3 x 1 positions with 2,000 photons each (seed 1)
            design        verdict  collected  mean p.e.  dimmest p.e.  events detected  spread ns  at bounce limit  events timed  resolution ns
            bar.json      PASS        35.73%       70.4          69.3          100.00%       2.38              329       100.00%          0.179
            untimed.json  PASS        33.12%       66.3          65.3          100.00%       2.37              118             -              -
            strict.json   FAIL        39.95%       78.7          75.3          100.00%       2.34             1781       100.00%          0.175
            bar.json: {limit_warning}
            bar.json: {rough_warning}
            untimed.json: {limit_warning}
            strict.json: {limit_warning}
            strict.json: {rough_warning}
            {too_close("bar.json", "untimed.json")}

          """,
      }
  })
}

test "a resolution that only just misses its target isn't rounded down to it" with scenarios {
  with_tool(() => {
    // Its photons' paths differ by about a micrometer, which adds a trace to the jitter.
    write_design("speck", speck(5, trigger: 3, resolution_ns: 0.1))
    options = "--photons 600 --along 1 --across 1"
    expect section(run_command("report speck {options}").stdout, "Event timing")[1]
      == "0.005 87.535% 0.000 0.1000000002 - - *"
    expect section(run_command("compare speck {options}").stdout, "Designs")[1]
      .ends_with(" 87.535% 0.1000000002")
  })
}
