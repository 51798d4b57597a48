import ./curve { Reading }

// From 2 mL to 30 mL, the pH is a tenth of the volume.
fn ramp() -> Curve {
  Curve([Reading { row: 1, volume: 2, ph: 0.2 }, Reading { row: 2, volume: 30, ph: 3 }])
}

fn chosen(candidates: [Volume], spacing: Spacing) -> List<Volume> {
  Analysis(ramp(), candidates, 0.1, spacing).endpoints.map(endpoint => endpoint.volume)
}

test "endpoints are sorted, and none is at or beyond the first or last reading" {
  expect chosen([20, 2, 30, 31, 1, 10], 1) == [10, 20]
}

test "endpoints that are exactly the spacing apart are separate" {
  expect chosen([10.3, 10], 0.3) == [10, 10.3]
  expect chosen([10.3, 10], 0.300001) == [10.3]
  expect chosen([10, 10], 0.000001) == [10]
}

test "a candidate that's dropped doesn't crowd out another" {
  expect chosen([10, 10.6, 11.2], 1) == [10, 11.2]
}

test "the spacing applies first, and the first of what it leaves are reported, in order" {
  analysis = Analysis(ramp(), [31, 20, 20.5, 10, 5, 25], 0.1, 1, Method { expected: 2 })
  expect analysis.endpoints_found() == 4
  expect analysis.endpoints == Analysis(ramp(), [10, 20], 0.1, 1).endpoints
}

test "each endpoint is measured from the one before it" {
  analysis = Analysis(ramp(), [25, 10], 0.1025, 1)
  expect analysis.endpoints == [
    Endpoint { volume: 10, half_volume: 5, half_ph: 0.5, amount: 1.025 },
    Endpoint { volume: 25, half_volume: 17.5, half_ph: 1.75, amount: 1.5375 },
  ]
}

test "a half-equivalence point before the first reading has no pH" {
  expect Analysis(ramp(), [3], 0.1, 1).endpoints[0].half_ph is none
}

fn rounded_to(decimals: Decimals, candidates: [Volume], spacing: Spacing = 0.5) -> List<Volume> {
  analysis = Analysis(ramp(), candidates, 0.1, spacing, Method { decimals })
  analysis.endpoints.map(endpoint => endpoint.volume)
}

test "a volume is rounded once, and a half goes up" {
  expect rounded_to(1, [10.25, 12.349999, 19.95]) == [10.3, 12.3, 20]
  expect rounded_to(4, [10.00005, 12.000049]) == [10.0001, 12]
}

test "endpoints get more places if rounding would take one to an end of the curve" {
  expect rounded_to(1, [2.05, 29.949999]) == [2.1, 29.9]
  expect rounded_to(1, [2.049, 10.123]) == [2.05, 10.12]
  expect rounded_to(1, [29.9951]) == [29.995]
  expect rounded_to(2, [2.000001]) == [2.000001]
}

test "endpoints get more places if rounding would bring two too close" {
  expect rounded_to(1, [10.051, 10.641], 0.5) == [10.1, 10.6]
  expect rounded_to(1, [10.051, 10.641], 0.55) == [10.05, 10.64]
  expect rounded_to(1, [10.011, 10.014], 0.001) == [10.011, 10.014]
}

test "rounding doesn't separate endpoints that are too close, or look at one that isn't reported" {
  expect rounded_to(1, [10.46, 10.04]) == [10.5]
  analysis = Analysis(ramp(), [10.123, 2.01], 0.1, 1, Method { expected: 1, decimals: 1 })
  expect analysis.endpoints[0].volume == 10.1 and analysis.endpoints_found() == 2
}
