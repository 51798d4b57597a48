import ./curve { Curve }
import ./samples { acetic, even_steps, Meter, phosphoric, phthalic }

fn steepest_steps(measured: Curve) -> List<Int> {
  find(Signal(measured)).map(jump => jump.steepest)
}

test "a weak acid has one jump, and its buffer region is none" {
  expect steepest_steps(Meter {}.measure(even_steps(0.5, 40.0), v => acetic.ph_at(v))) == [40]
}

test "the steepest jump comes first" {
  expect steepest_steps(Meter {}.measure(even_steps(0.5, 30.0), v => phthalic.ph_at(v))) == [40, 20]
}

test "jumps that are three steps apart are told apart" {
  staircase = Meter {}.measure(even_steps(1.0, 40.0), v => if v < 20.5 {
    2.0
  } else if v < 23.5 {
    7.0
  } else {
    11.0
  })

  expect steepest_steps(staircase) == [20, 23]
}

test "a curve that's flat, straight or stopped early has no jump, however noisy" {
  meter = Meter { noise: each(0.0, 0.01, 0.03), places: each(1, 2, 3), seed: u64(each(1..4)) }
  volumes = even_steps(each(0.02, 0.5), 18.0)
  expect steepest_steps(meter.measure(volumes, _ => 7.0)) == []
  expect steepest_steps(meter.measure(volumes, v => 3.0 + v / 4.0)) == []
  expect steepest_steps(meter.measure(volumes, v => acetic.ph_at(v))) == []
}

test "a jump that the curve doesn't finish isn't one" {
  expect steepest_steps(Meter {}.measure(even_steps(0.5, 20.0), v => phosphoric.ph_at(v))) == [20]
}

test "heavy smoothing makes no jump out of a steep start" {
  boric = samples.Sample { weak_mmol: 2.013, pkas: [9.24] }
  meter = Meter { noise: 0.03, places: 2, seed: u64(each(1..20)) }
  expect steepest_steps(meter.measure(even_steps(0.2, 40.0), v => boric.ph_at(v))).size == 1
}

// The pH creeps up between the jumps, or they'd be the steps of a coarse meter.
fn stairs(count: Int) -> Curve {
  Meter {}.measure(
    even_steps(1.0, F64(20 * count + 19)),
    v => 1.0 + v / 1000.0 + 0.11 * (v / 20.0).floor(),
  )
}

test "there may be 100 jumps, and no more" {
  expect steepest_steps(stairs(100)).size == 100
  expect steepest_steps(stairs(101)) fails TooManyJumps {}
}
