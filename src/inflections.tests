import random
import ./curve { Reading }
import ./samples { acetic, citric, even_steps, hydrochloric, Meter, phosphoric, phthalic, Sample }
import ./units { Ph, PhUnits }

fn expect_endpoints(measured: Curve, expected: [F64], tolerance: F64) {
  found = find(measured).sorted()
  expect found.size == expected.size
  for i, volume in found { expect (F64(volume) - expected[i]).abs() <= tolerance }
}

fn lab_meter() -> Meter { Meter { noise: 0.003, seed: u64(each(1..6)) } }

test "a sharp endpoint is found to within half a step" {
  sample = each(hydrochloric, acetic, phosphoric)
  expected: List<F64> = if sample == phosphoric { [10.13, 20.26] } else { [20.13] }
  step = each(0.02, 0.2, 1.0, 2.0)
  expect_endpoints(
    lab_meter().measure(even_steps(step, 40.0), v => sample.ph_at(v)),
    expected,
    step / 2.0,
  )
}

test "a sharp endpoint is within half a step wherever it falls between two readings" {
  step = each(0.05, 0.2, 1.0)
  weak_mmol = 1.0 + F64(each(0..10)) * step / 100.0
  sample = Sample { ..phosphoric, weak_mmol }
  expect_endpoints(
    lab_meter().measure(even_steps(step, 30.0), v => sample.ph_at(v)),
    [10.0 * weak_mmol, 20.0 * weak_mmol],
    step / 2.0,
  )
}

test "with dynamic dosing, a sharp endpoint is found to within 0.02 mL" {
  expect_endpoints(
    lab_meter().measure(acetic.dynamic_steps(40.0), v => acetic.ph_at(v)),
    [20.13],
    0.02,
  )
  expect_endpoints(
    lab_meter().measure(phosphoric.dynamic_steps(30.0), v => phosphoric.ph_at(v)),
    [10.13, 20.26],
    0.02,
  )
}

test "a base that's titrated with an acid has the same endpoints" {
  falling = lab_meter().measure(even_steps(0.1, 30.0), v => 14.0 - phosphoric.ph_at(v))
  expect_endpoints(falling, [10.13, 20.26], 0.05)
}

test "the endpoints of a little diprotic acid are told apart at 0.5 mL" {
  sample = Sample { weak_mmol: 0.05, pkas: [1.9, 7.2] }
  expect_endpoints(
    lab_meter().measure(even_steps(0.05, 3.0), v => sample.ph_at(v)),
    [0.5, 1.0],
    0.05,
  )
}

test "citric acid's weak endpoints are found, though its pKa values are 1.6 apart" {
  measured = lab_meter().measure(even_steps(0.05, 32.0), v => citric.ph_at(v))
  expect_endpoints(measured, [8.13, 16.26, 24.39], 0.25)
}

test "a weak endpoint is found in heavy noise" {
  meter = Meter { noise: 0.03, places: 2, seed: u64(each(1..11)) }
  expect_endpoints(
    meter.measure(even_steps(0.05, 30.0), v => phthalic.ph_at(v)),
    [10.13, 20.26],
    0.2,
  )
}

test "a change in the size of the steps doesn't pull a weak endpoint" {
  volumes = even_steps(0.1, 30.0).filter(v => v.round() == v or 8.0 < v < 10.5 or 19.0 < v < 22.0)
  expect_endpoints(lab_meter().measure(volumes, v => phthalic.ph_at(v)), [10.13, 20.26], 0.15)
}

test "an electrode's slow wander is no endpoint, and doesn't hide a weak one" {
  (noise, memory) = each((0.005, 0.9), (0.01, 0.8), (0.01, 0.95))
  meter = Meter { noise, memory, seed: u64(each(1..6)) }
  step = each(0.02, 0.1, 0.5)
  expect_endpoints(meter.measure(even_steps(step, 40.0), v => acetic.ph_at(v)), [20.13], step / 2.0)
  expect find(meter.measure(even_steps(step, 30.0), v => phthalic.ph_at(v))).size == 2
}

// In how many runs an endpoint was found that's not within 1.5 mL of its own true one, and in how
// many a true one was missed.
data Faults { added: Int, missed: Int }

fn faults_in(runs: Int, meter: Meter, sample: Sample, volumes: [F64]) -> Faults {
  truth = List.filled_by(sample.pkas.size, i => F64(i + 1) * 10.0 * sample.weak_mmol)
  true_phs = volumes.map(volume => sample.ph_at(volume))
  var faults = Faults { added: 0, missed: 0 }
  for seed in 1..=runs {
    found = find(Meter { ..meter, seed: u64(seed) }.measure(volumes, volume => {
      true_phs[volumes.partition_point(other => other < volume)]
    }))

    hits = truth.count(volume => found.any(other => (F64(other) - volume).abs() < 1.5))
    if found.size > hits { faults.added += 1 }
    if hits < truth.size { faults.missed += 1 }
  }

  faults
}

// The next three tests hold the search to README.md's figures, mostly on the curves where it did
// worst. A stricter search adds fewer endpoints and misses more, so they limit both.
test "wander adds an endpoint to acetic acid no more often than was measured" {
  set_time_limit(5m)
  (noise, most_added) = each((0.003, 0), (0.005, 2), (0.01, 74))
  faults = faults_in(1_000, Meter { noise, memory: 0.95 }, acetic, even_steps(25.0 / 798.0, 25.0))
  expect faults.added <= most_added and faults.missed == 0
}

test "wander adds or hides an endpoint of citric acid no more often than was measured" {
  set_time_limit(5m)
  (noise, most_added, most_missed) = each((0.002, 0, 22), (0.005, 26, 108), (0.01, 139, 201))
  faults = faults_in(1_000, Meter { noise, memory: 0.95 }, citric, even_steps(27.0 / 798.0, 27.0))
  expect faults.added <= most_added and faults.missed <= most_missed
}

test "a wander of 0.01 pH adds an endpoint to about 1 in 100 ordinary runs of acetic acid" {
  set_time_limit(5m)
  meter = Meter { noise: 0.01, memory: 0.9 }
  faults = [0.05, 0.1].map(step => faults_in(400, meter, acetic, even_steps(step, 30.0)))
  expect faults.sum(it => it.added) <= 8 and faults.all(it => it.missed == 0)
}

test "a glitch is no endpoint" {
  (from, to) = each((0.0, 0.0), (8.0, 8.0), (8.0, 8.5), (30.0, 30.25), (40.0, 40.0))
  offset = each(-2.0, 2.0)
  measured = lab_meter().measure(
    even_steps(0.25, 40.0),
    v => acetic.ph_at(v) + if from <= v <= to { offset } else { 0.0 },
  )
  expect_endpoints(measured, [20.13], 0.125)
}

test "four readings can show an endpoint" {
  measured = Meter {}.measure([0.0, 1.0, 2.0, 3.0], v => if v < 1.5 {
    2.0 + v / 8.0
  } else {
    11.0 + v / 8.0
  })

  expect find(measured) == [1.5]
}

test "any curve's inflections are inside it" (points: List<(Volume, Ph)>) {
  var readings = List<Reading>()
  for (volume, ph) in points.sorted() {
    if readings.last()?.volume != volume {
      readings.push(Reading { row: readings.size + 1, volume, ph })
    }
  }

  if readings.size < 2 { return }
  measured = Curve(readings)
  for volume in find(measured) {
    expect measured.first_volume() < volume < measured.last_volume()
  }
}

// Generated points seldom make a jump that survives as more than a glitch. These curves only rise,
// with flat stretches and jumps, and their steps are from a millionth of a mL to 10 mL.
type Magnitude = Int where 0 <= it <= 7
type Stretch { count: Magnitude, width: Magnitude, rise: Magnitude }

test "any rising curve's inflections are inside it, and are the same upside down" (
  stretches: List<Stretch>,
) {
  var readings: List<Reading> = [Reading { row: 1, volume: 0, ph: -20 }]
  for stretch in stretches {
    for _ in 0..=4 * stretch.count {
      last = readings[readings.size - 1]
      volume = Volume.of(last.volume + Milliliters.units(10.pow(stretch.width))) else break
      ph = Ph.of(last.ph + PhUnits.units(4.pow(stretch.rise) - 1)) else break
      readings.push(Reading { row: last.row + 1, volume, ph })
    }
  }

  if readings.size < 2 { return }
  rising = Curve(readings)
  found = find(rising)
  for volume in found { expect rising.first_volume() < volume < rising.last_volume() }
  expect find(Curve(readings.map(reading => Reading { ..reading, ph: -reading.ph }))) == found
}

test "a meter that shows tenths has one endpoint for acetic acid, though its readings are offset" {
  measured =
    Meter {}.measure(even_steps(0.02, 30.0), v => (10.0 * acetic.ph_at(v)).round() / 10.0 + 0.03)

  expect_endpoints(measured, [20.13], 0.02)
}

test "the steps of a coarse meter are no endpoints, however its readings are written" {
  (sample, expected) = each((hydrochloric, 1), (acetic, 1), (phosphoric, 2))
  (tick, offset) = (each(0.02, 0.0342, 0.1, 0.2, 0.25, 0.5), each(0.0, 0.03))
  (step, retyped) = (each(0.02, 0.1, 0.5), each(none, 0.0, 5.0))
  measured = Meter {}.measure(even_steps(step, 30.0), v => {
    ph = sample.ph_at(v)
    if retyped == v { ph } else { (ph / tick).round() * tick + offset }
  })

  truth: List<F64> = if expected == 2 { [10.13, 20.26] } else { [20.13] }
  expect_endpoints(measured, truth, max(step, 0.3))
}

// `noise_at` gives the deviation of the reading at each volume. No reading depends on another.
fn unevenly_noisy(sample: Sample, step: F64, seed: Int, noise_at: fn(F64) -> F64) -> Curve {
  var rng = random.new(u64(seed))
  Meter {}.measure(even_steps(step, 30.0), v => sample.ph_at(v) + noise_at(v) * rng.normal())
}

test "an electrode that turns noisy after the endpoint adds no other" {
  measured = unevenly_noisy(acetic, 0.1, each(1..6), v => if v > 22.0 { 0.03 } else { 0.003 })
  expect_endpoints(measured, [20.13], 0.05)
}

// Each of the 540 curves has a burst of 32 readings or more. Noise can't be ruled out altogether,
// so this allows a wrong result in 1% of them.
test "a burst of noise seldom adds or hides an endpoint, wherever it is" {
  set_time_limit(5m)
  var wrong = 0, seed = 0
  for (sample, count) in [(acetic, 1), (phosphoric, 2), (phthalic, 2)] {
    for (from, to) in [(0.0, 7.0), (13.0, 17.0), (22.0, 30.0)] {
      for step in [0.05, 0.1] {
        for burst in [0.015, 0.03, 0.1] {
          for _ in 0..10 {
            seed += 1
            measured =
              unevenly_noisy(sample, step, seed, v => if from <= v <= to { burst } else { 0.003 })
            if find(measured).size != count { wrong += 1 }
          }
        }
      }
    }
  }

  expect wrong <= 5
}

// The pH is read every 0.5 mL from 0 mL.
fn curve_of(phs: [F64]) -> Curve {
  Meter {}.measure(
    even_steps(0.5, F64(phs.size - 1) / 2.0),
    v => phs[(2.0 * v).to_int() else panic("a volume is finite")],
  )
}

// Adds `count` readings that go in a straight line from the last one to `ph`.
fn add_line(edit phs: List<F64>, count: Int, ph: F64) {
  start = phs[phs.size - 1]
  for i in 1..=count { phs.push(start + (ph - start) * F64(i) / F64(count)) }
}

type Count = Int where 0 <= it <= 20
type Percent = Int where 1 <= it <= 100

// The pH sinks by `depth` percent of what the rule allows, stays there, and climbs back. If `up` is
// 0, the run ends first.
type Sag { depth: Percent, down: Count, flat: Count, up: Count }
type Sags = List<Sag> where 1 <= it.size <= 3

// After `before` readings of a buffer region, the pH jumps by 2 to 8, and may take another steep
// step. It levels off for `delay` readings, sags, and levels off for `after` more.
type Overshoot {
  before: Count,
  rise: Percent,
  has_second_step: Bool,
  delay: Count,
  sags: Sags,
  after: Count,
  falls: Bool,
}

test "a jump has one endpoint, within its steep steps, however the pH sinks and climbs back" (
  shape: Overshoot,
) {
  var phs = List.filled_by(5 + shape.before, i => 2.0 + 0.04 * F64(i))
  (foot, rise) = (phs.size - 1, 2.0 + 0.06 * F64(shape.rise))
  phs.push(phs[foot] + rise)
  if shape.has_second_step { phs.push(phs[foot + 1] + 1.2) }
  top = phs.size - 1
  for i in 1..=shape.delay { phs.push(phs[phs.size - 1] + 0.4 / F64(i)) }

  reached = phs[phs.size - 1]
  for sag in shape.sags {
    bottom = reached - F64(sag.depth) / 100.0 * (rise / 4.0 - 0.002)
    add_line(edit phs, 1 + sag.down, bottom)
    add_line(edit phs, sag.flat, bottom)
    add_line(edit phs, sag.up, reached)
    if sag.up == 0 { break }
  }

  is_back = shape.sags.all(sag => sag.up > 0)
  for i in 1..=2 + shape.after {
    phs.push(phs[phs.size - 1] + if is_back { 0.1 / F64(i) } else { 0.0 })
  }

  found = find(curve_of(phs.map(ph => if shape.falls { 14.0 - ph } else { ph })))
  expect found.size == 1 and F64(foot) / 2.0 < F64(found[0]) < F64(top) / 2.0
}

test "a glitch just before a jump doesn't move its endpoint" {
  (at, offset) = (each(19.0, 19.5, 20.0), each(-3.0, 1.5))
  measured = Meter {}.measure(
    even_steps(0.5, 30.0),
    v => acetic.ph_at(v) + if v == at { offset } else { 0.0 },
  )

  expect_endpoints(measured, [20.25], 0.25)
}

test "two jumps with one flat step between them each have an endpoint, and the steeper is first" {
  found = find(curve_of([2.0, 2.1, 2.2, 2.3, 2.4, 5.4, 5.5, 9.5, 9.6, 9.7, 9.8]))
  expect found.size == 2 and 3 < found[0] < 3.5 and 2 < found[1] < 2.5
}

test "one long dose across a buffer region is no jump, though the pH gains 2" {
  last = each(19.9, 30.0)
  volumes = even_steps(0.1, last).filter(v => v < 1.05 or v > 19.05)
  expected: List<F64> = if last > 20.13 { [20.13] } else { [] }
  expect_endpoints(Meter {}.measure(volumes, v => acetic.ph_at(v)), expected, 0.05)
}

table Rise | ph: F64 {
  slight   | 0.3
  steep    | 0.8
  nearly   | 1.9
  least    | 2.0
  large    | 4.5
}

table Fault | ph: F64 {
  sound     | 0.0
  sag       | -0.4
  dip       | -3.0
  bump      | 1.0
  spike     | 3.0
}

type Few = Int where 0 <= it <= 4

// The pH rises in one step, and creeps up for `calm` readings. The next `faulty` ones are off.
type Passage { rise: Rise, calm: Few, fault: Fault, faulty: Few }

// This is README.md's rule, for a rise that's too high to be a climb back.
fn is_new_jump(phs: [Ph], at: Int) -> Bool {
  5 <= at < phs.size - 3
    and phs[at - 5..at].all(ph => phs[at] - ph >= 2)
    and phs[at + 1..].all(ph => 4 * (phs[at] - ph) <= phs[at] - phs[at - 1])
    and phs[..at].all(ph => phs[at] - ph >= 1)
}

test "every kept jump has an endpoint within its steep steps, whatever is around it" (
  passages: List<Passage>,
  falls: Bool,
) {
  var truth: F64 = -15.0, made = List.filled(5, truth)
  for passage in passages {
    if truth > 10.0 { break }
    truth += passage.rise.ph
    for i in 0..=passage.calm + passage.faulty {
      made.push(truth + if i > passage.calm { passage.fault.ph } else { 0.0 })
      truth += 0.02
    }
  }

  phs = curve_of(made).readings.map(reading => reading.ph)
  found = find(curve_of(made.map(ph => if falls { -ph } else { ph })))
  for at in 0..phs.size {
    if not is_new_jump(phs, at) { continue }
    steep = min(F64(phs[at] - phs[at - 1]), F64(phs[at] - (phs[..at].max() else 0))) / 4.001
    var first = at - 1, last = at
    while first > 0 and F64(phs[first] - phs[first - 1]) > steep { first -= 1 }
    while last + 1 < phs.size and F64(phs[last + 1] - phs[last]) > steep { last += 1 }
    expect found.any(volume => F64(first) / 2.0 < F64(volume) < F64(last) / 2.0)
  }
}

test "an overshoot at a diprotic acid's first endpoint neither moves it nor hides the second" {
  maleic = Sample { weak_mmol: 0.515, pkas: [1.9, 7.2] }
  (overshoot, fading_ml) = (each(0.6, 0.9, 1.2), each(0.25, 0.5, 1.0))
  measured = lab_meter().measure(even_steps(0.5, 14.0), v => {
    maleic.ph_at(v) + if v > 5.15 { overshoot * ((5.5 - v) / fading_ml).exp() } else { 0.0 }
  })

  expect_endpoints(measured, [5.25, 10.25], 0.25)
}

test "a curve that jumps early is a rising one, though it sinks for the rest of the run" {
  var phs: List<F64> = [4.0, 4.1, 4.2, 4.3, 4.4, 8.4]
  add_line(edit phs, each(3, 40, 400), 7.5)
  expect_endpoints(curve_of(phs), [2.25], 0.25)
}

test "a long sinking doesn't make the electrode's wander look like an endpoint" {
  meter = Meter { noise: 0.01, memory: 0.9, seed: u64(each(1..=20)) }
  measured = meter.measure(even_steps(0.1, 50.0), v => {
    if v < 20.05 { acetic.ph_at(v) } else { 10.4 - v / 50.0 }
  })

  expect_endpoints(measured, [20.05], 0.05)
}

test "a jump isn't lost to a long, steady sinking that begins a few readings later" {
  var phs: List<F64> = [2.0, 2.04, 2.08, 2.12, 2.16, 4.22, 4.62, 4.82, 4.953]
  add_line(edit phs, 12, 4.614)
  expect_endpoints(curve_of(phs + [4.614, 4.614]), [2.25], 0.25)
}

test "a jump has just one endpoint, though a long gap in the readings comes right after it" {
  volumes = even_steps(0.5, 60.0).filter(v => v <= 2.5 or v >= 53.0)
  measured = Meter {}.measure(volumes, v => if v < 2.25 { 2.0 + 0.08 * v } else { 4.2 + v / 100.0 })
  expect_endpoints(measured, [2.25], 0.25)
}

test "a long sinking that's removed as a glitch leaves the jump just one endpoint" {
  var phs: List<F64> = [2.0, 2.04, 2.08, 2.12, 2.16, 4.22, 4.62]
  for (depth, down, flat, up) in [(0.00513, 19, 11, 2), (0.05643, 20, 20, 7), (0.36423, 21, 6, 6)] {
    add_line(edit phs, down, 4.62 - depth)
    add_line(edit phs, flat, 4.62 - depth)
    add_line(edit phs, up, 4.62)
  }

  expect_endpoints(curve_of(phs + [4.72, 4.77]), [2.25], 0.25)
}

test "a late dip whose climb back takes two readings is no endpoint" {
  var phs: List<F64> = [2.0, 2.04, 2.08, 2.12, 2.16, 7.46]
  for i in 1..=17 { phs.push(phs[phs.size - 1] + 0.4 / F64(i)) }
  phs += [8.082, 8.082, 8.082, 8.082, 8.459, 8.836, 8.936, 8.986, 9.019, 9.044, 9.064, 9.081, 9.095]
  expect_endpoints(curve_of(phs), [2.25], 0.25)
}

test "a climb back that's as large as a jump is no endpoint" {
  var phs: List<F64> = [2.0, 2.1, 2.2, 2.3, 2.4, 12.0, 12.4, 12.6, 12.7]
  add_line(edit phs, 1, 10.0)
  add_line(edit phs, each(4, 20), 10.0)
  expect_endpoints(curve_of(phs + [12.7, 12.75, 12.8, 12.8]), [2.25], 0.25)
}

test "a climb back is no endpoint if it goes on to where the curve would have been" {
  (length, depth) = (each(2, 4, 8), each(0.1, 0.8))
  var phs = even_steps(0.5, 20.5).map(v => acetic.ph_at(v))
  add_line(edit phs, length, acetic.ph_at(20.5) - depth)
  add_line(edit phs, length, acetic.ph_at(20.5 + F64(length)))
  while phs.size < 70 { phs.push(acetic.ph_at(F64(phs.size) / 2.0)) }
  expect_endpoints(curve_of(phs), [20.25], 0.25)
}

test "a spike after one jump doesn't hide a smaller jump under it" {
  sample = Sample { weak_mmol: 0.7, pkas: [2.0, 7.5, 9.3] }
  (at, offset) = (each(8.65, 10.15, 11.15), each(0.5, 1.5, 5.0))
  measured = Meter {}.measure(
    even_steps(0.5, 30.0).map(v => v + 0.15),
    v => sample.ph_at(v) + if at - 0.1 < v < at + 0.6 { offset } else { 0.0 },
  )

  expect_endpoints(measured, [7.0, 14.0, 21.0], 0.5)
}

test "readings that drop to 0 as a run ends don't make its curve a falling one" {
  measured =
    Meter {}.measure(even_steps(0.5, 30.0), v => if v > 28.0 { 0.0 } else { acetic.ph_at(v) })
  expect_endpoints(measured, [20.13], 0.25)
}

test "a spike or a dip of six readings is no endpoint" {
  offset = each(-3.0, 3.0)
  measured = Meter {}.measure(
    even_steps(0.5, 30.0),
    v => acetic.ph_at(v) + if 10.0 <= v <= 12.5 { offset } else { 0.0 },
  )

  expect_endpoints(measured, [20.13], 0.25)
}

test "a spike or a dip adds no endpoint and hides none, whatever its length" {
  set_time_limit(2m)
  (sample, expected) = each((acetic, [20.13][..]), (phosphoric, [10.13, 20.26][..]))
  (from, length, offset) = (each(4.0, 14.0, 24.0), each(1..=12), each(-4.0, -1.0, 1.0, 4.0))
  sign = each(-1.0, 1.0)
  measured = Meter { noise: 0.003 }.measure(even_steps(0.2, 32.0), v => {
    is_off = from - 0.1 < v < from + 0.2 * F64(length) - 0.1
    sign * (sample.ph_at(v) + if is_off { offset } else { 0.0 })
  })

  expect_endpoints(measured, expected, 0.1)
}

test "a dip that fades away is no endpoint" {
  fading_ml = each(0.2, 0.4, 0.8)
  measured = lab_meter().measure(even_steps(0.2, 30.0), v => {
    acetic.ph_at(v) - if v > 9.9 { 2.0 * ((10.0 - v) / fading_ml).exp() } else { 0.0 }
  })

  expect_endpoints(measured, [20.13], 0.1)
}

test "a whole titration is no spike, though another follows it" {
  measured = Meter {}.measure(
    even_steps(0.5, 70.0),
    v => acetic.ph_at(if v < 30.0 { v + 1.0 } else { v - 29.0 }),
  )

  expect_endpoints(measured, [19.13, 49.13], 0.25)
}

// The first `empty_steps` doses deliver nothing. Each reading then makes up all but `lag` tenths of
// the way from the one before to the true pH.
type Start { empty_steps: Count, lag: Lag, falls: Bool, seed: u64 }
type Lag = Int where 0 <= it <= 6

fn Start.measure(self, sample: Sample, step: F64, last: F64) -> Curve {
  volumes = even_steps(step, last + @delay(step))
  var shown = sample.ph_at(0.0), phs = List<F64>()
  for volume in volumes {
    truth = sample.ph_at(max(volume - F64(@empty_steps) * step, 0.0))
    shown = truth + (shown - truth) * F64(@lag) / 10.0
    phs.push(if @falls { 14.0 - shown } else { shown })
  }

  Meter { noise: 0.003, seed: @seed }.measure(
    volumes,
    volume => phs[volumes.partition_point(other => other < volume)],
  )
}

fn Start.delay(self, step: F64) -> F64 { F64(@empty_steps) * step }

type Pka = Int where 30 <= it <= 72  // tenths

test "however a weak acid starts, its only endpoint is where it's used up" (
  start: Start,
  pka: Pka,
) {
  sample = Sample { weak_mmol: 2.013, pkas: [F64(pka) / 10.0] }
  step = each(0.05, 0.2, 0.5)
  expect_endpoints(start.measure(sample, step, 30.0), [20.13 + start.delay(step)], 2.0 * step)
  expect find(start.measure(sample, step, 10.0)) == []
}

test "however a blank or a little strong acid starts, it keeps its endpoint" (start: Start) {
  (needed, step) = (each(0.03, 0.12, 0.52), each(0.05, 0.2, 0.5))
  measured = Start { ..start, empty_steps: max(start.empty_steps, 2) }.measure(
    Sample { strong_mmol: needed / 10.0 },
    step,
    10.0,
  )
  expect_endpoints(measured, [needed + F64(max(start.empty_steps, 2)) * step], 2.0 * step)
}

test "a weak endpoint is found, though the readings begin just before it" {
  volumes = even_steps(0.05, 30.0).filter(v => v >= 8.75)
  expect_endpoints(lab_meter().measure(volumes, v => phthalic.ph_at(v)), [10.13, 20.26], 0.15)
}

test "a small jump that's over in one step keeps its endpoint, though it's near the start" {
  expect find(curve_of([5.0, 5.0, 5.0, 6.5, 6.5, 6.5, 6.5, 6.5])) == [1.25]
}

test "a blank keeps its endpoint, though noise takes the pH back a little before it" {
  start: List<F64> = each([3.62, 3.626, 3.612], [3.626, 3.612, 3.62])
  phs = start + [
    10.877, 11.242, 11.43, 11.56, 11.659, 11.736, 11.802, 11.855, 11.904, 11.95, 11.988, 12.022,
    12.055, 12.086, 12.109, 12.139, 12.166, 12.178, 12.193, 12.212,
  ]

  expect_endpoints(curve_of(phs), [1.25], 0.25)
}

// A reading is off by this many tenths of a pH more than the curve gains during its glitch. One
// that's off by 0 is sound.
type Offset = Int where -50 <= it <= 50
type Offsets = List<Offset> where 1 <= it.size <= 4

// `place` is how far along the curve it begins.
type Glitch { place: Percent, offsets: Offsets, falls: Bool }

test "a glitch of up to four readings adds, moves and hides no endpoint" (glitch: Glitch) {
  sample = each(hydrochloric, acetic, phosphoric, Sample { strong_mmol: 0.512 })
  (step, meter) = each((0.1, Meter { noise: 0.003 }), (0.25, Meter {}), (0.5, Meter { places: 2 }))
  volumes = even_steps(step, 26.0)
  sign = if glitch.falls { -1.0 } else { 1.0 }
  sound = meter.measure(volumes, v => sign * sample.ph_at(v))
  truth = find(sound).sorted().map(volume => F64(volume))
  expect truth.size == if sample == phosphoric { 2 } else { 1 }

  // README.md gives a glitch that's beside a jump as a limit.
  from = 1 + (volumes.size - 6) * glitch.place / 100
  to = from + glitch.offsets.size
  if truth.any(v => volumes[from] - 5.0 * step < v < volumes[to] + 4.0 * step) { return }

  var readings = copy sound.readings
  gain = (readings[to].ph - readings[from - 1].ph).abs()
  for i, offset in glitch.offsets {
    readings[from + i].ph += gain * offset.sign() + PhUnits.units(1_000 * offset)
  }

  expect_endpoints(Curve(readings), truth, 0.01)
}

test "mending a glitch costs a kept jump nothing" {
  phs: List<F64> = each(
    [2.0, 2.0, 2.0, 2.0, 2.0, 4.0, 3.62, 8.54, 8.56, 9.58],
    [2.0, 2.0, 2.0, 2.0, 2.0, 4.0, 3.62, 3.64, 8.56],
  )

  expect find(curve_of(phs)).any(volume => 2 < volume < 2.5)
}

test "a sinking's first readings aren't mended away, which would leave its climb back as a jump" {
  var phs: List<F64> = [2.0, 2.04, 2.08, 2.12, 2.16, 4.64, 5.04, 5.24, 5.373, 5.473, 5.319]
  add_line(edit phs, 12, 5.473)
  expect_endpoints(curve_of(phs + [5.573, 5.623, 5.657, 5.682]), [2.25], 0.25)
}

test "a glitch doesn't turn a blank's curve upside down" {
  var phs: List<F64> = List.filled(3, 3.0) + List.filled(26, 11.0)
  phs[20..24].fill(2.0)
  expect find(curve_of(phs)) == [1.25]
}

type Period = Int where 2 <= it <= 10

// The meter updates at every `period` readings, and did so `phase` readings before the first. The
// first endpoint is `late` hundredths of a mL after 10 mL.
type SlowMeter { period: Period, phase: Count, late: Count, falls: Bool, seed: u64 }

test "a slow meter gives each jump one endpoint, within an update of the true one" (
  slow: SlowMeter,
) {
  mmol = 1.0 + F64(slow.late) / 1_000.0
  sample = each(
    Sample { strong_mmol: mmol },
    Sample { ..acetic, weak_mmol: mmol },
    Sample { ..phosphoric, weak_mmol: mmol },
  )

  (step, places, noise) = each((0.02, 3, 0.003), (0.05, 2, 0.0), (0.05, 1, 0.0), (0.1, 2, 0.01))
  volumes = even_steps(step, 25.0)
  sign = if slow.falls { -1.0 } else { 1.0 }
  live = Meter { noise, places, seed: slow.seed }.measure(volumes, v => sign * sample.ph_at(v))
  readings = List.filled_by(volumes.size, i => Reading {
    ..live.readings[i],
    ph: live.readings[max(i - (i + slow.phase) % slow.period, 0)].ph,
  })

  truth: List<F64> = if sample.pkas.size > 1 { [10.0 * mmol, 20.0 * mmol] } else { [10.0 * mmol] }
  expect_endpoints(Curve(readings), truth, F64(slow.period) * step)
}

test "a kept jump has its endpoint, though it's a slow meter's first or last stair" {
  updates: List<F64> = each([2.5, 2.53, 2.7, 2.9, 3.5, 10.7], [3.5, 10.7, 11.1, 11.3, 11.45, 11.48])
  found = find(curve_of(updates.flat_map(ph => List.filled(5, ph))))
  expect found == [if updates[1] > 7.0 { 2.25 } else { 12.25 }]
}
