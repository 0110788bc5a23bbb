// These tests run the command on designs with rows of sensors, and expect its whole output.
import server/scenarios { CommandResult, run_command }
import ./detector { Plastic }
import ./geometry { Bar, Face, Millimeters }
import ./main { with_tool, write_design }
import ./testing/drafts { Draft, RowDraft, SensorDraft, both_ends, finish, target }
import ./testing/words { grid_warning, rough_warning }

fn short_bar(sensors: [SensorDraft]) -> Draft {
  Draft {
    bar: Bar { length_mm: 400, width_mm: 60, thickness_mm: 10 },
    plastic: Plastic { absorption_length_mm: 2100 },
    finish: finish(:polished, :foil),
    sensors,
    target: target(photons_per_event: 1000, threshold: 20, percent: 99.0),
  }
}

// A row of 6 mm squares across an end of the bar, whose first begins at `from_y_mm`.
fn squares(
  name: Str,
  face: Face,
  from_y_mm: Millimeters,
  count: Int,
  pitch_mm: Millimeters,
) -> SensorDraft {
  SensorDraft {
    name,
    face,
    y_mm: [from_y_mm, from_y_mm + 6],
    z_mm: [2, 8],
    efficiency: 0.4,
    row: RowDraft { count, along: "y", pitch_mm },
  }
}

test "each of a row's sensors gets its own arrival table" with scenarios {
  with_tool(() => {
    write_design("six.json", short_bar([
      squares("near", :left, from_y_mm: 3, count: 6, pitch_mm: 9.6),
    ]))
    expect run_command("report six.json --photons 4000 --along 2 --across 1") == CommandResult {
      exit_code: 0,
      stdout: """
        A 400 x 60 x 10 mm bar, tested at 2 x 1 positions with 4,000 photons each (seed 1)

        Light along the bar: the share that enters a sensor, and photoelectrons per event (* is dim)
          x mm  collected  y=30
           100     18.13%  72.8   ##############################
           300     16.80%  63.0   ##########################

        Arrival times at sensor "near.1", in ns
          x mm  photoelectrons  sample  first  mean  spread
           100            11.0      44   0.66  6.62    5.97
           300             9.8      39   1.92  5.75    3.27

        Arrival times at sensor "near.2", in ns
          x mm  photoelectrons  sample  first  mean  spread
           100            12.5      50   0.69  6.32    4.86
           300            10.0      40   1.72  6.55    4.44

        Arrival times at sensor "near.3", in ns
          x mm  photoelectrons  sample  first  mean  spread
           100            12.0      48   0.61  5.44    5.04
           300            10.3      41   1.65  7.14    3.50

        Arrival times at sensor "near.4", in ns
          x mm  photoelectrons  sample  first  mean  spread
           100            13.8      55   0.69  5.92    4.29
           300            12.3      49   2.42  6.42    3.56

        Arrival times at sensor "near.5", in ns
          x mm  photoelectrons  sample  first  mean  spread
           100            13.3      53   0.91  5.57    4.23
           300            11.5      46   1.89  7.08    4.63

        Arrival times at sensor "near.6", in ns
          x mm  photoelectrons  sample  first  mean  spread
           100            10.3      41   0.74  6.59    5.22
           300             9.3      37   1.98  5.38    2.40

        Fates
          detected                            543    6.79%
          entered a sensor undetected         854   10.68%
          absorbed in the plastic            2065   25.81%
          absorbed by the wrap               4538   56.73%
          escaped                               0    0.00%
          reached the bounce limit of 10000     0    0.00%
          all photons                        8000  100.00%

        Dim regions, where too many events would be missed
          none

        PASS
          The target is to detect 99% of events at a threshold of 20, which takes 31.8 photoelectrons on average.
          The dimmest position, x=300 y=30 mm, gives 63.0 and detects 100.00%.

        """,
    }
  })
}

test "a row's name in an end leaves out a sensor that's only named like its own" with scenarios {
  with_tool(() => {
    bar = short_bar([
      squares("near", :left, from_y_mm: 12, count: 2, pitch_mm: 30),
      SensorDraft { name: "near.spare", face: :top, x_mm: [190, 210], efficiency: 0.4 },
      squares("far", :right, from_y_mm: 7, count: 3, pitch_mm: 20),
    ])
    write_design("ends.json", bar.timed(both_ends, trigger: 2, resolution_ns: 0.6))
    expect run_command("report ends.json --photons 30000 --along 2 --across 1") == CommandResult {
      exit_code: 0,
      stdout: """
        A 400 x 60 x 10 mm bar, tested at 2 x 1 positions with 30,000 photons each (seed 1)

        Light along the bar: the share that enters a sensor, and photoelectrons per event (* is dim)
          x mm  collected   y=30
           100     31.77%  128.1   ##############################
           300     31.42%  124.8   ##############################

        Arrival times at sensor "near.1", in ns
          x mm  photoelectrons  sample  first  mean  spread
           100             9.8     295   0.63  4.89    3.85
           300             6.9     206   1.64  6.25    4.35

        Arrival times at sensor "near.2", in ns
          x mm  photoelectrons  sample  first  mean  spread
           100             9.1     272   0.67  5.22    4.22
           300             5.8     173   1.78  6.30    3.96

        Arrival times at sensor "near.spare", in ns
          x mm  photoelectrons  sample  first  mean  spread
           100            89.9    2698   0.57  4.55    3.19
           300            84.1    2524   0.62  4.47    3.19

        Arrival times at sensor "far.1", in ns
          x mm  photoelectrons  sample  first  mean  spread
           100             6.7     202   1.75  6.66    4.74
           300             9.4     283   0.56  5.05    4.70

        Arrival times at sensor "far.2", in ns
          x mm  photoelectrons  sample  first  mean  spread
           100             7.0     209   1.73  6.34    4.30
           300             9.1     272   0.69  4.71    3.85

        Arrival times at sensor "far.3", in ns
          x mm  photoelectrons  sample  first  mean  spread
           100             5.5     166   1.61  6.34    4.08
           300             9.6     287   0.61  5.55    5.15

        Event timing at a trigger of 2 (* is poorly timed)
          x mm  events timed  time ns  resolution ns  difference ns  position mm
           100       100.00%    1.858          0.314         -1.240         40.8
           300       100.00%    1.897          0.356          1.841         46.2

        Fates
          detected                            7587   12.64%
          entered a sensor undetected        11370   18.95%
          absorbed in the plastic            11335   18.89%
          absorbed by the wrap               29708   49.51%
          escaped                                0    0.00%
          reached the bounce limit of 10000      0    0.00%
          all photons                        60000  100.00%

        Dim regions, where too many events would be missed
          none

        PASS
          The target is to detect 99% of events at a threshold of 20, which takes 31.8 photoelectrons on average.
          The dimmest position, x=300 y=30 mm, gives 124.8 and detects 100.00%.
          The timing target is 0.6 ns. Poorly timed slices: 0 of 2.

        """,
    }
  })
}

test "a row's sensors can go to different ends, and a row of one is still numbered" with scenarios {
  with_tool(() => {
    side = SensorDraft {
      name: "side",
      face: :top,
      x_mm: [56.667, 76.667],
      efficiency: 0.25,
      coupling_index: 1.0,
      row: RowDraft { count: 3, along: "x", pitch_mm: 133.333 },
    }

    one = RowDraft { count: 1, along: "z", pitch_mm: 5 }
    tip = SensorDraft { name: "tip", face: :left, z_mm: [1, 4], efficiency: 0.4, row: one }
    bar = Draft { ..short_bar([side, tip]), finish: finish(:ground, :ptfe) }
    write_design(
      "side.json",
      bar.timed([["side.1", "tip"], ["side.3"]], trigger: 1, resolution_ns: 2),
    )
    expect run_command("report side.json --photons 3000 --along 3 --across 1") == CommandResult {
      exit_code: 0,
      stdout: """
        A 400 x 60 x 10 mm bar, tested at 3 x 1 positions with 3,000 photons each (seed 1)

        Light along the bar: the share that enters a sensor, and photoelectrons per event (* is dim)
             x mm  collected   y=30
           66.667     60.67%  170.0   ##############################
              200     54.77%  148.7   ###########################
          333.333     55.90%  159.7   #############################

        Arrival times at sensor "side.1", in ns
             x mm  photoelectrons  sample  first  mean  spread
           66.667            87.3     262   0.03  3.03    2.83
              200            12.0      36   1.69  6.07    4.36
          333.333            10.0      30   1.92  7.94    4.92

        Arrival times at sensor "side.2", in ns
             x mm  photoelectrons  sample  first  mean  spread
           66.667            15.0      45   1.66  6.38    3.81
              200            80.3     241   0.05  3.38    3.37
          333.333            16.3      49   1.27  7.46    5.10

        Arrival times at sensor "side.3", in ns
             x mm  photoelectrons  sample  first  mean  spread
           66.667            14.0      42   2.46  7.93    3.57
              200            20.7      62   1.48  6.53    4.00
          333.333           106.7     320   0.01  3.36    3.03

        Arrival times at sensor "tip.1", in ns
             x mm  photoelectrons  sample  first  mean  spread
           66.667            53.7     161   0.48  4.73    3.73
              200            35.7     107   1.36  5.71    3.52
          333.333            26.7      80   1.99  6.16    2.87

        Event timing at a trigger of 1 (* is poorly timed)
             x mm  events timed  time ns  resolution ns  difference ns  position mm
           66.667       100.00%    1.814          0.502         -3.457         48.1
              200       100.00%    1.842          0.317         -0.564         30.4
          333.333       100.00%    1.106          0.149          2.110         14.2

        Fates
          detected                           1435   15.94%
          entered a sensor undetected        3705   41.17%
          absorbed in the plastic            2118   23.53%
          absorbed by the wrap               1742   19.36%
          escaped                               0    0.00%
          reached the bounce limit of 10000     0    0.00%
          all photons                        9000  100.00%

        Dim regions, where too many events would be missed
          none

        PASS
          The target is to detect 99% of events at a threshold of 20, which takes 31.8 photoelectrons on average.
          The dimmest position, x=200 y=30 mm, gives 148.7 and detects 100.00%.
          The timing target is 2 ns. Poorly timed slices: 0 of 3.
          {grid_warning}
          {rough_warning}

        """,
    }
  })
}

test "a comparison ranks designs with a row at each end" with scenarios {
  with_tool(() => {
    layers = RowDraft { count: 2, along: "z", pitch_mm: 4.4 }
    for (file, near) in [
      ("two.json", squares("near", :left, from_y_mm: 12, count: 2, pitch_mm: 30)),
      ("six.json", squares("near", :left, from_y_mm: 3, count: 6, pitch_mm: 9.6)),
      (
        "layers.json",
        SensorDraft { name: "near", face: :left, z_mm: [1.1, 4.5], efficiency: 0.4, row: layers },
      ),
    ] {
      bar = short_bar([near, SensorDraft { ..near, name: "far", face: :right }])
      write_design(file, bar.timed(both_ends, trigger: 2, resolution_ns: 0.5))
    }

    expect run_command("compare two.json six.json layers.json --photons 15000 --along 3 --across 2")
      == CommandResult {
        exit_code: 0,
        stdout: """
          Designs tested at 3 x 2 positions with 15,000 photons each (seed 1)
            design       verdict  collected  mean p.e.  dimmest p.e.  events detected  spread ns  at bounce limit  events timed  resolution ns
            layers.json  PASS        36.79%      147.2         140.6          100.00%       2.81                0       100.00%          0.084
            six.json     PASS        25.95%      103.3         100.9          100.00%       4.03                0       100.00%          0.130
            two.json     PASS        11.75%       46.5          44.6          100.00%       5.59                0       100.00%          0.346

          """,
      }
  })
}

test "a row that can't be used is refused, with the field or the name that's wrong" with scenarios {
  out_of_plane = RowDraft { count: 2, along: "x", pitch_mm: 20 }
  too_long = RowDraft { count: 101, along: "x", pitch_mm: 3 }
  cases: List<(List<SensorDraft>, Str)> = [
    (
      [SensorDraft { name: "near", face: :left, y_mm: [3, 9], efficiency: 0.4, row: out_of_plane }],
      `sensor "near": row.along must be y or z on the left face`,
    ),
    (
      [SensorDraft { name: "side", face: :top, x_mm: [0, 2], efficiency: 0.4, row: too_long }],
      "sensors[0].row.count: must be 1 to 100",
    ),
    (
      [
        squares("strip", :left, from_y_mm: 3, count: 6, pitch_mm: 9.6),
        SensorDraft { name: "strip", face: :right, efficiency: 0.4 },
      ],
      `row "strip" has the same name as another row or a sensor`,
    ),
  ]
  with_tool(() => {
    for (entries, reason) in cases {
      write_design("d.json", short_bar(entries))
      expect run_command("report d.json --photons 1000 --along 1 --across 1")
        == CommandResult { exit_code: 2, stderr: "scintillator: d.json: {reason}\n" }
    }
  })
}
