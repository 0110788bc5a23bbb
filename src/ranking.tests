// These tests check the order of a comparison, and which neighbors are too close to rank.
import server/scenarios { CommandResult, run_command }
import ./main { with_tool, write_design }
import ./testing/drafts { Draft, blind, cube, ideal, leaky, target }
import ./testing/printed { section }
import ./testing/words { luck_warning, too_close }

test "a comparison puts passing designs first, and then the brighter ones" with scenarios {
  with_tool(() => {
    write_design("ideal", ideal())
    write_design("blind", blind())
    write_design("leaky", leaky())
    ran = run_command("compare blind leaky ideal --along 2 --across 1 --photons 5000")
    [_, first, second, third] = section(ran.stdout, "Designs") else panic("there are three rows")
    expect ran.exit_code == 1
    expect first.starts_with("ideal PASS 100.00% 3.0 3.0 95.02% 2.")
    expect second.starts_with("leaky FAIL ")
    expect third == "blind FAIL 100.00% 0.0 0.0 0.00% - 0"
  })
}

// Each design's name and verdict, from the top of the ranking.
fn printed_order(designs: Str) -> List<Text> {
  output = run_command("compare {designs} --along 3 --across 1 --photons 2000").stdout
  rows = section(output, "Designs")[1..].filter(row => not row.contains("Raise --"))
  rows.map(row => row.words().list()[..2].join(" "))
}

test "a comparison goes by the dimmest position, and not by the mean" with scenarios {
  with_tool(() => {
    // This gives 40 photoelectrons everywhere, and `leaky` gives more on average.
    write_design("even", cube(target(photons_per_event: 40, threshold: 99, percent: 90.0)))
    var uneven = leaky()
    uneven.target.photons_per_event = 4000
    write_design("leaky", uneven)
    output = run_command("compare leaky --along 3 --across 1 --photons 2000").stdout
    [mean, dimmest] = section(output, "Designs")[1]
        .words()
        .list()[3..5]
        .filter_map(word => word.to_float())
      else panic("a row has two signals")
    expect dimmest < 40.0 < mean
    expect printed_order(each("leaky even", "even leaky")) == ["even FAIL", "leaky FAIL"]
  })
}

test "a design that meets its own target comes before a brighter one that doesn't" with scenarios {
  with_tool(() => {
    write_design("ideal", ideal())
    write_design("strict", cube(target(photons_per_event: 5, threshold: 1, percent: 99.9)))
    write_design("bright", cube(target(photons_per_event: 4, threshold: 1, percent: 90.0)))
    expect printed_order("strict ideal bright") == ["bright PASS", "ideal PASS", "strict FAIL"]
  })
}

test "designs that tie stay in the order that they were given" with scenarios {
  with_tool(() => {
    write_design("ideal", ideal())
    write_design("twin", ideal())
    expect printed_order("twin ideal") == ["twin PASS", "ideal PASS"]
    expect printed_order("ideal twin") == ["ideal PASS", "twin PASS"]
  })
}

// A tiny cube whose light has no delay, so that its row is known exactly.
fn tiny_cube(photons_per_event: Int, threshold: Int = 1, efficiency: F64 = 1.0) -> Draft {
  cube(
    target(photons_per_event, threshold, percent: 50.0),
    efficiency,
    side_mm: 1,
    decay_time_ns: 0,
  )
}

test "a gap is too close up to the limit, which is wider among more positions" with scenarios {
  with_tool(() => {
    write_design("dim.json", tiny_cube(100))
    write_design("bright.json", tiny_cube(200))
    expect run_command("compare dim.json bright.json --photons 16 --along 1 --across 1")
      == CommandResult {
        exit_code: 0,
        stdout: """
          Designs tested at 1 x 1 positions with 16 photons each (seed 1)
            design       verdict  collected  mean p.e.  dimmest p.e.  events detected  spread ns  at bounce limit
            bright.json  PASS       100.00%      200.0         200.0          100.00%       0.00                0
            dim.json     PASS       100.00%      100.0         100.0          100.00%       0.00                0
            {too_close("bright.json", "dim.json")}

          """,
      }

    expect run_command("compare dim.json bright.json --photons 17 --along 1 --across 1")
      == CommandResult {
        exit_code: 0,
        stdout: """
          Designs tested at 1 x 1 positions with 17 photons each (seed 1)
            design       verdict  collected  mean p.e.  dimmest p.e.  events detected  spread ns  at bounce limit
            bright.json  PASS       100.00%      200.0         200.0          100.00%       0.00                0
            dim.json     PASS       100.00%      100.0         100.0          100.00%       0.00                0

          """,
      }

    expect run_command("compare dim.json bright.json --photons 21 --along 1 --across 2")
      == CommandResult {
        exit_code: 0,
        stdout: """
          Designs tested at 1 x 2 positions with 21 photons each (seed 1)
            design       verdict  collected  mean p.e.  dimmest p.e.  events detected  spread ns  at bounce limit
            bright.json  PASS       100.00%      200.0         200.0          100.00%       0.00                0
            dim.json     PASS       100.00%      100.0         100.0          100.00%       0.00                0
            {too_close("bright.json", "dim.json")}

          """,
      }
  })
}

test "close neighbors with the same verdict are named in order, after the other warnings"
    with scenarios {
  with_tool(() => {
    write_design("hard.json", tiny_cube(105, threshold: 1000))
    write_design("edge.json", tiny_cube(100, threshold: 100))
    write_design("good.json", tiny_cube(110))
    write_design("best.json", tiny_cube(120))
    expect run_command(
      "compare hard.json edge.json good.json best.json --photons 100 --along 1 --across 1"
    )
      == CommandResult {
        exit_code: 1,
        stdout: """
          Designs tested at 1 x 1 positions with 100 photons each (seed 1)
            design     verdict  collected  mean p.e.  dimmest p.e.  events detected  spread ns  at bounce limit
            best.json  PASS       100.00%      120.0         120.0          100.00%       0.00                0
            good.json  PASS       100.00%      110.0         110.0          100.00%       0.00                0
            edge.json  PASS       100.00%      100.0         100.0           51.33%       0.00                0
            hard.json  FAIL       100.00%      105.0         105.0            0.00%       0.00                0
            edge.json: {luck_warning}
            {too_close("best.json", "good.json")}
            {too_close("good.json", "edge.json")}

          """,
      }
  })
}

test "designs that detect nothing are too close to rank" with scenarios {
  with_tool(() => {
    write_design("dead.json", tiny_cube(100, threshold: 10, efficiency: 0.0))
    write_design("weak.json", tiny_cube(100, threshold: 1000))
    write_design("blind.json", tiny_cube(200, threshold: 10, efficiency: 0.0))
    expect run_command("compare dead.json weak.json blind.json --photons 1000 --along 2 --across 1")
      == CommandResult {
        exit_code: 1,
        stdout: """
          Designs tested at 2 x 1 positions with 1,000 photons each (seed 1)
            design      verdict  collected  mean p.e.  dimmest p.e.  events detected  spread ns  at bounce limit
            weak.json   FAIL       100.00%      100.0         100.0            0.00%       0.00                0
            dead.json   FAIL       100.00%        0.0           0.0            0.00%          -                0
            blind.json  FAIL       100.00%        0.0           0.0            0.00%          -                0
            {too_close("dead.json", "blind.json")}

          """,
      }
  })
}

fn brightness(detected: Size, photons_per_event: Count) -> Brightness {
  Brightness { detected, photons_per_event }
}

test "the largest counts are compared without overflow" {
  (most, positions) = (1_000_000_000, 1_000_000)
  expect not is_gap_within_luck(brightness(most, most), brightness(0, each(1, most)), positions)
  expect is_gap_within_luck(brightness(most, most), brightness(most - 251_503, most), positions)
  expect not is_gap_within_luck(brightness(most, most), brightness(most - 251_504, most), positions)
}

test "with one position, a gap that's right at the limit is too close, however large the numbers" {
  // These counts differ by 40,000, which is just twice the square root of their sum.
  per_event = each(999_999_980..=1_000_000_000)
  lower = brightness(199_980_000, per_event)
  expect is_gap_within_luck(brightness(200_020_000, per_event), lower, 1)
  expect not is_gap_within_luck(brightness(200_020_001, per_event), lower, 1)
}
