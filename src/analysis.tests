import ./curve { Reading }

// From 2 mL to 30 mL, the pH is a tenth of the volume.
fn ramp() -> Curve {
  Curve([Reading { row: 1, volume: 2, ph: 0.2 }, Reading { row: 2, volume: 30, ph: 3 }])
}

fn chosen(candidates: [Volume], spacing: Spacing) -> List<Volume> {
  Analysis(ramp(), candidates, 0.1, spacing).endpoints.map(endpoint => endpoint.volume)
}

test "endpoints are sorted, and none is at or beyond the first or last reading" {
  expect chosen([20, 2, 30, 31, 1, 10], 1) == [10, 20]
}

test "endpoints that are exactly the spacing apart are separate" {
  expect chosen([10.3, 10], 0.3) == [10, 10.3]
  expect chosen([10.3, 10], 0.300001) == [10.3]
  expect chosen([10, 10], 0.000001) == [10]
}

test "a candidate that's dropped doesn't crowd out another" {
  expect chosen([10, 10.6, 11.2], 1) == [10, 11.2]
}

test "the spacing applies first, and the first of what it leaves are reported, in order" {
  analysis = Analysis(ramp(), [31, 20, 20.5, 10, 5, 25], 0.1, 1, Method { expected: 2 })
  expect analysis.endpoints_found() == 4
  expect analysis.endpoints == Analysis(ramp(), [10, 20], 0.1, 1).endpoints
}

test "each endpoint is measured from the one before it" {
  analysis = Analysis(ramp(), [25, 10], 0.1025, 1)
  expect analysis.endpoints == [
    Endpoint { volume: 10, half_volume: 5, half_ph: 0.5, amount: 1.025 },
    Endpoint { volume: 25, half_volume: 17.5, half_ph: 1.75, amount: 1.5375 },
  ]
}

test "a half-equivalence point before the first reading has no pH" {
  expect Analysis(ramp(), [3], 0.1, 1).endpoints[0].half_ph is none
}
