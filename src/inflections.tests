import random
import ./curve { Reading }
import ./samples { acetic, citric, even_steps, hydrochloric, Meter, phosphoric, phthalic, Sample }
import ./units { Ph, PhUnits }

fn expect_endpoints(measured: Curve, expected: [F64], tolerance: F64) {
  found = find(measured).sorted()
  expect found.size == expected.size
  for i, volume in found { expect (F64(volume) - expected[i]).abs() <= tolerance }
}

fn lab_meter() -> Meter { Meter { noise: 0.003, seed: u64(each(1..6)) } }

test "a sharp endpoint is found to within half a step" {
  sample = each(hydrochloric, acetic, phosphoric)
  expected: List<F64> = if sample == phosphoric { [10.13, 20.26] } else { [20.13] }
  step = each(0.02, 0.2, 1.0, 2.0)
  expect_endpoints(
    lab_meter().measure(even_steps(step, 40.0), v => sample.ph_at(v)),
    expected,
    step / 2.0,
  )
}

test "a sharp endpoint is within half a step wherever it falls between two readings" {
  step = each(0.05, 0.2, 1.0)
  weak_mmol = 1.0 + F64(each(0..10)) * step / 100.0
  sample = Sample { ..phosphoric, weak_mmol }
  expect_endpoints(
    lab_meter().measure(even_steps(step, 30.0), v => sample.ph_at(v)),
    [10.0 * weak_mmol, 20.0 * weak_mmol],
    step / 2.0,
  )
}

test "with dynamic dosing, a sharp endpoint is found to within 0.02 mL" {
  expect_endpoints(
    lab_meter().measure(acetic.dynamic_steps(40.0), v => acetic.ph_at(v)),
    [20.13],
    0.02,
  )
  expect_endpoints(
    lab_meter().measure(phosphoric.dynamic_steps(30.0), v => phosphoric.ph_at(v)),
    [10.13, 20.26],
    0.02,
  )
}

test "a base that's titrated with an acid has the same endpoints" {
  falling = lab_meter().measure(even_steps(0.1, 30.0), v => 14.0 - phosphoric.ph_at(v))
  expect_endpoints(falling, [10.13, 20.26], 0.05)
}

test "the endpoints of a little diprotic acid are told apart at 0.5 mL" {
  sample = Sample { weak_mmol: 0.05, pkas: [1.9, 7.2] }
  expect_endpoints(
    lab_meter().measure(even_steps(0.05, 3.0), v => sample.ph_at(v)),
    [0.5, 1.0],
    0.05,
  )
}

test "citric acid's weak endpoints are found, though its pKa values are 1.6 apart" {
  measured = lab_meter().measure(even_steps(0.05, 32.0), v => citric.ph_at(v))
  expect_endpoints(measured, [8.13, 16.26, 24.39], 0.25)
}

test "a weak endpoint is found in heavy noise" {
  meter = Meter { noise: 0.03, places: 2, seed: u64(each(1..11)) }
  expect_endpoints(
    meter.measure(even_steps(0.05, 30.0), v => phthalic.ph_at(v)),
    [10.13, 20.26],
    0.2,
  )
}

test "a change in the size of the steps doesn't pull a weak endpoint" {
  volumes = even_steps(0.1, 30.0).filter(v => v.round() == v or 8.0 < v < 10.5 or 19.0 < v < 22.0)
  expect_endpoints(lab_meter().measure(volumes, v => phthalic.ph_at(v)), [10.13, 20.26], 0.15)
}

test "an electrode's slow wander is no endpoint, and doesn't hide a weak one" {
  (noise, memory) = each((0.005, 0.9), (0.01, 0.8), (0.01, 0.95))
  meter = Meter { noise, memory, seed: u64(each(1..6)) }
  step = each(0.02, 0.1, 0.5)
  expect_endpoints(meter.measure(even_steps(step, 40.0), v => acetic.ph_at(v)), [20.13], step / 2.0)
  expect find(meter.measure(even_steps(step, 30.0), v => phthalic.ph_at(v))).size == 2
}

// In how many runs an endpoint was found that's not within 1.5 mL of its own true one, and in how
// many a true one was missed.
data Faults { added: Int, missed: Int }

fn faults_in(runs: Int, meter: Meter, sample: Sample, volumes: [F64]) -> Faults {
  truth = List.filled_by(sample.pkas.size, i => F64(i + 1) * 10.0 * sample.weak_mmol)
  true_phs = volumes.map(volume => sample.ph_at(volume))
  var faults = Faults { added: 0, missed: 0 }
  for seed in 1..=runs {
    found = find(Meter { ..meter, seed: u64(seed) }.measure(volumes, volume => {
      true_phs[volumes.partition_point(other => other < volume)]
    }))

    hits = truth.count(volume => found.any(other => (F64(other) - volume).abs() < 1.5))
    if found.size > hits { faults.added += 1 }
    if hits < truth.size { faults.missed += 1 }
  }

  faults
}

// The next three tests hold the search to README.md's figures, mostly on the curves where it did
// worst. A stricter search adds fewer endpoints and misses more, so they limit both.
test "wander adds an endpoint to acetic acid no more often than was measured" {
  set_time_limit(5m)
  (noise, most_added) = each((0.003, 0), (0.005, 2), (0.01, 74))
  faults = faults_in(1_000, Meter { noise, memory: 0.95 }, acetic, even_steps(25.0 / 798.0, 25.0))
  expect faults.added <= most_added and faults.missed == 0
}

test "wander adds or hides an endpoint of citric acid no more often than was measured" {
  set_time_limit(5m)
  (noise, most_added, most_missed) = each((0.002, 0, 22), (0.005, 26, 108), (0.01, 139, 201))
  faults = faults_in(1_000, Meter { noise, memory: 0.95 }, citric, even_steps(27.0 / 798.0, 27.0))
  expect faults.added <= most_added and faults.missed <= most_missed
}

test "a wander of 0.01 pH adds an endpoint to about 1 in 100 ordinary runs of acetic acid" {
  set_time_limit(5m)
  meter = Meter { noise: 0.01, memory: 0.9 }
  faults = [0.05, 0.1].map(step => faults_in(400, meter, acetic, even_steps(step, 30.0)))
  expect faults.sum(it => it.added) <= 8 and faults.all(it => it.missed == 0)
}

test "a glitch is no endpoint" {
  (from, to) = each((0.0, 0.0), (8.0, 8.0), (8.0, 8.5), (30.0, 30.25), (40.0, 40.0))
  offset = each(-2.0, 2.0)
  measured = lab_meter().measure(
    even_steps(0.25, 40.0),
    v => acetic.ph_at(v) + if from <= v <= to { offset } else { 0.0 },
  )
  expect_endpoints(measured, [20.13], 0.125)
}

test "four readings can show an endpoint" {
  measured = Meter {}.measure([0.0, 1.0, 2.0, 3.0], v => if v < 1.5 {
    2.0 + v / 8.0
  } else {
    11.0 + v / 8.0
  })

  expect find(measured) == [1.5]
}

test "any curve's inflections are inside it" (points: List<(Volume, Ph)>) {
  var readings = List<Reading>()
  for (volume, ph) in points.sorted() {
    if readings.last()?.volume != volume {
      readings.push(Reading { row: readings.size + 1, volume, ph })
    }
  }

  if readings.size < 2 { return }
  measured = Curve(readings)
  for volume in find(measured) {
    expect measured.first_volume() < volume < measured.last_volume()
  }
}

// Generated points seldom make a jump that survives as more than a glitch. These curves only rise,
// with flat stretches and jumps, and their steps are from a millionth of a mL to 10 mL.
type Magnitude = Int where 0 <= it <= 7
type Stretch { count: Magnitude, width: Magnitude, rise: Magnitude }

test "any rising curve's inflections are inside it, and are the same upside down" (
  stretches: List<Stretch>,
) {
  var readings: List<Reading> = [Reading { row: 1, volume: 0, ph: -20 }]
  for stretch in stretches {
    for _ in 0..=4 * stretch.count {
      last = readings[readings.size - 1]
      volume = Volume.of(last.volume + Milliliters.units(10.pow(stretch.width))) else break
      ph = Ph.of(last.ph + PhUnits.units(4.pow(stretch.rise) - 1)) else break
      readings.push(Reading { row: last.row + 1, volume, ph })
    }
  }

  if readings.size < 2 { return }
  rising = Curve(readings)
  found = find(rising)
  for volume in found { expect rising.first_volume() < volume < rising.last_volume() }
  expect find(Curve(readings.map(reading => Reading { ..reading, ph: -reading.ph }))) == found
}

test "a meter that shows tenths has one endpoint for acetic acid, though its readings are offset" {
  measured =
    Meter {}.measure(even_steps(0.02, 30.0), v => (10.0 * acetic.ph_at(v)).round() / 10.0 + 0.03)

  expect_endpoints(measured, [20.13], 0.02)
}

test "the steps of a coarse meter are no endpoints, however its readings are written" {
  (sample, expected) = each((hydrochloric, 1), (acetic, 1), (phosphoric, 2))
  (tick, offset) = (each(0.02, 0.0342, 0.1, 0.2, 0.25, 0.5), each(0.0, 0.03))
  (step, retyped) = (each(0.02, 0.1, 0.5), each(none, 0.0, 5.0))
  measured = Meter {}.measure(even_steps(step, 30.0), v => {
    ph = sample.ph_at(v)
    if retyped == v { ph } else { (ph / tick).round() * tick + offset }
  })

  truth: List<F64> = if expected == 2 { [10.13, 20.26] } else { [20.13] }
  expect_endpoints(measured, truth, max(step, 0.3))
}

// `noise_at` gives the deviation of the reading at each volume. No reading depends on another.
fn unevenly_noisy(sample: Sample, step: F64, seed: Int, noise_at: fn(F64) -> F64) -> Curve {
  var rng = random.new(u64(seed))
  Meter {}.measure(even_steps(step, 30.0), v => sample.ph_at(v) + noise_at(v) * rng.normal())
}

test "an electrode that turns noisy after the endpoint adds no other" {
  measured = unevenly_noisy(acetic, 0.1, each(1..6), v => if v > 22.0 { 0.03 } else { 0.003 })
  expect_endpoints(measured, [20.13], 0.05)
}

// Each of the 540 curves has a burst of 32 readings or more. Noise can't be ruled out altogether,
// so this allows a wrong result in 1% of them.
test "a burst of noise seldom adds or hides an endpoint, wherever it is" {
  set_time_limit(5m)
  var wrong = 0, seed = 0
  for (sample, count) in [(acetic, 1), (phosphoric, 2), (phthalic, 2)] {
    for (from, to) in [(0.0, 7.0), (13.0, 17.0), (22.0, 30.0)] {
      for step in [0.05, 0.1] {
        for burst in [0.015, 0.03, 0.1] {
          for _ in 0..10 {
            seed += 1
            measured =
              unevenly_noisy(sample, step, seed, v => if from <= v <= to { burst } else { 0.003 })
            if find(measured).size != count { wrong += 1 }
          }
        }
      }
    }
  }

  expect wrong <= 5
}
