import ./curve { Curve }
import ./inflections
import ./samples { acetic, even_steps, Meter, phosphoric }
import ./units { Concentration }

// The assay of a curve whose endpoints are at `volumes`, from the steepest down.
fn assay_of(volumes: [Volume], method: Method, concentration: Concentration = 0.1) -> Assay {
  ends = [Reading { row: 1, volume: 0, ph: 2 }, Reading { row: 2, volume: 10_000, ph: 12 }]
  of(Analysis(Curve(ends), volumes, concentration, 1, method))
}

expect assay_of([25, 10], Method {}, 0.1025).amount == 1.025

test "the endpoint is counted among those that are reported, by volume" {
  expect assay_of([30, 20, 10], Method { endpoint: :number(2) }).amount == 2
  expect assay_of([30, 20, 10], Method { expected: 2, endpoint: :number(2) }).amount == 3
  expect assay_of([20, 10, 30], Method { endpoint: :last }).amount == 3
  expect assay_of([20, 10, 30], Method { expected: 2, endpoint: :last }).amount == 2
}

test "no other endpoint stands in for one that's missing" {
  too_few = Assay { no_amount: :too_few_endpoints }
  expect assay_of([], Method {}) == too_few
  expect assay_of([], Method { endpoint: :last }) == too_few
  expect assay_of([10, 20], Method { endpoint: :number(3) }) == too_few
  expect assay_of([10, 20], Method { expected: 3 }) == too_few
}

test "the blank is measured against the chosen endpoint's whole volume" {
  expect assay_of([10, 20], Method { blank: 15 }) == Assay { no_amount: :blank_too_large }
  expect assay_of([10, 20], Method { blank: 15, endpoint: :last }) == Assay { amount: 0.5 }
}

test "each result is rounded once, from exact values, and a half goes up" {
  // The amount is 0.0000000025 mmol, and the mass 0.0000025 mg.
  method = Method { ratio: 40, sample_volume: 0.2, molar_mass: 1_000, sample_mass: 0.001 }
  expect assay_of([0.000001], method)
    == Assay { amount: 0.000000003, concentration: 0.000000013, mass: 0.000003, purity: 0.0003 }

  expect assay_of([0.000001], Method { ..method, ratio: 40.000001 })
    == Assay { amount: 0.000000002, concentration: 0.000000012, mass: 0.000002, purity: 0.0002 }
}

test "the largest results lose no digit" {
  method = Method { ratio: 0.1, sample_volume: 0.01, molar_mass: 10_000, sample_mass: 0.0001 }
  expect assay_of([9_999.999999], method, 100) == Assay {
    amount: 9_999_999.999,
    concentration: 999_999_999.9,
    mass: 99_999_999_990,
    purity: 99_999_999_990_000,
  }
}

test "the pH at half-equivalence is the acid's pKa, and the amount is what was weighed in" {
  (sample, index, pka) = each((acetic, 0, 4.76), (phosphoric, 1, 7.2))
  measured = Meter { noise: 0.003 }.measure(even_steps(0.1, 30.0), v => sample.ph_at(v))
  analysis = Analysis(measured, inflections.find(measured), 0.1, 0.5)
  expect analysis.endpoints[index].half_ph is some(ph) and (F64(ph) - pka).abs() < 0.02
  expect of(analysis).amount is some(amount) and (F64(amount) - sample.weak_mmol).abs() < 0.005
}
