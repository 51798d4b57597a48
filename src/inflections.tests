import ./curve { Reading }
import ./samples { acetic, citric, even_steps, hydrochloric, Meter, phosphoric, phthalic, Sample }
import ./units { Ph }

fn expect_endpoints(measured: Curve, expected: [F64], tolerance: F64) {
  found = find(measured).sorted()
  expect found.size == expected.size
  for i, volume in found { expect (F64(volume) - expected[i]).abs() <= tolerance }
}

fn lab_meter() -> Meter { Meter { noise: 0.003, seed: u64(each(1..6)) } }

test "a sharp endpoint is found to within half a step" {
  sample = each(hydrochloric, acetic, phosphoric)
  expected: List<F64> = if sample == phosphoric { [10.13, 20.26] } else { [20.13] }
  step = each(0.02, 0.2, 1.0, 2.0)
  expect_endpoints(
    lab_meter().measure(even_steps(step, 40.0), v => sample.ph_at(v)),
    expected,
    step / 2.0,
  )
}

test "with dynamic dosing, a sharp endpoint is found to within 0.02 mL" {
  expect_endpoints(
    lab_meter().measure(acetic.dynamic_steps(40.0), v => acetic.ph_at(v)),
    [20.13],
    0.02,
  )
  expect_endpoints(
    lab_meter().measure(phosphoric.dynamic_steps(30.0), v => phosphoric.ph_at(v)),
    [10.13, 20.26],
    0.02,
  )
}

test "a base that's titrated with an acid has the same endpoints" {
  falling = lab_meter().measure(even_steps(0.1, 30.0), v => 14.0 - phosphoric.ph_at(v))
  expect_endpoints(falling, [10.13, 20.26], 0.05)
}

test "the endpoints of a little diprotic acid are told apart at 0.5 mL" {
  sample = Sample { weak_mmol: 0.05, pkas: [1.9, 7.2] }
  expect_endpoints(
    lab_meter().measure(even_steps(0.05, 3.0), v => sample.ph_at(v)),
    [0.5, 1.0],
    0.05,
  )
}

test "citric acid's weak endpoints are found, though its pKa values are 1.6 apart" {
  measured = lab_meter().measure(even_steps(0.05, 32.0), v => citric.ph_at(v))
  expect_endpoints(measured, [8.13, 16.26, 24.39], 0.25)
}

test "a weak endpoint is found in heavy noise" {
  meter = Meter { noise: 0.03, places: 2, seed: u64(each(1..11)) }
  expect_endpoints(
    meter.measure(even_steps(0.05, 30.0), v => phthalic.ph_at(v)),
    [10.13, 20.26],
    0.2,
  )
}

test "a change in the size of the steps doesn't pull a weak endpoint" {
  volumes = even_steps(0.1, 30.0).filter(v => v.round() == v or 8.0 < v < 10.5 or 19.0 < v < 22.0)
  expect_endpoints(lab_meter().measure(volumes, v => phthalic.ph_at(v)), [10.13, 20.26], 0.15)
}

test "an electrode's slow wander is no endpoint, and doesn't hide a weak one" {
  (noise, memory) = each((0.005, 0.9), (0.01, 0.8), (0.01, 0.95))
  meter = Meter { noise, memory, seed: u64(each(1..6)) }
  step = each(0.02, 0.1, 0.5)
  expect_endpoints(meter.measure(even_steps(step, 40.0), v => acetic.ph_at(v)), [20.13], step / 2.0)
  expect find(meter.measure(even_steps(step, 30.0), v => phthalic.ph_at(v))).size == 2
}

test "a glitch is no endpoint" {
  (from, to) = each((0.0, 0.0), (8.0, 8.0), (8.0, 8.5), (30.0, 30.25), (40.0, 40.0))
  offset = each(-2.0, 2.0)
  measured = lab_meter().measure(
    even_steps(0.25, 40.0),
    v => acetic.ph_at(v) + if from <= v <= to { offset } else { 0.0 },
  )
  expect_endpoints(measured, [20.13], 0.125)
}

test "four readings can show an endpoint" {
  measured = Meter {}.measure([0.0, 1.0, 2.0, 3.0], v => if v < 1.5 {
    2.0 + v / 8.0
  } else {
    11.0 + v / 8.0
  })

  expect find(measured) == [1.5]
}

test "any curve's inflections are inside it" (points: List<(Volume, Ph)>) {
  var readings = List<Reading>()
  for (volume, ph) in points.sorted() {
    if readings.last()?.volume != volume {
      readings.push(Reading { row: readings.size + 1, volume, ph })
    }
  }

  if readings.size < 2 { return }
  measured = Curve(readings)
  for volume in find(measured) {
    expect measured.first_volume() < volume < measured.last_volume()
  }
}
