// The results of a run. inflections.stet proposes volumes, in floating point. This module decides
// which are reported and works out the rest, in exact numbers, so its rules hold whatever is
// proposed.
import server/store
import ./curve { Curve, is_interpolated, Reading }
import ./method { EndpointCount, Method }
import ./rounding { Decimals, is_rounded }
import ./units { Concentration, Milliliters, Millimoles, Ph, Spacing, Volume }

pub data Endpoint {
  volume: Volume,
  half_volume: Volume,  // Halfway from the endpoint before, or from 0 mL.
  half_ph: Ph?,         // This is none if the readings begin after `half_volume`.
  amount: Millimoles,   // The titrant that was used over the same stretch.
}

pub type Analysis {
  pub readonly concentration: Concentration,
  pub readonly spacing: Spacing,
  pub readonly first_volume: Volume,
  pub readonly last_volume: Volume,
  pub readonly endpoints: List<Endpoint>,
  pub readonly method: Method = Method {},
  pub readonly unreported: Size = 0,  // How many more were found than the method expects.
}
  claim every endpoint in @endpoints { @first_volume < endpoint.volume < @last_volume }
  // A spacing is positive, so this also puts them in increasing order.
  // allow(slow-guard): a run has at most `jumps.max_jumps` endpoints.
  claim every j in 0..@endpoints.size {
    every i in 0..j { @endpoints[j].volume - @endpoints[i].volume >= @spacing }
  }

pub Analysis is store.Row

spec fn is_inside(volume: Volume, measured: Curve) -> Bool {
  readings = measured.readings
  readings[0].volume < volume < readings[readings.size - 1].volume
}

spec fn are_close(a: Volume, b: Volume, spacing: Spacing) -> Bool { -spacing < a - b < spacing }

// Whether endpoints at these volumes are inside the curve, in order, and the spacing apart.
spec fn keeps_rules(volumes: [Volume], measured: Curve, spacing: Spacing) -> Bool {
  every i, volume in volumes {
    is_inside(volume, measured) and (i == 0 or volume - volumes[i - 1] >= spacing)
  }
}

spec fn is_proposed_before(a: Volume, b: Volume, candidates: [Volume]) -> Bool {
  any at in 0..candidates.size { candidates[at] == a and not candidates[..at + 1].has(b) }
}

// Whether the endpoint has the half-equivalence volume and the amount for the stretch from `start`,
// each to its last decimal place.
spec fn follows(endpoint: Endpoint, start: Volume, concentration: Concentration) -> Bool {
  exact_amount = (endpoint.volume.units - start.units) * concentration.units
  0 <= start.units + endpoint.volume.units - 2 * endpoint.half_volume.units <= 1
    and -500 < 1000 * endpoint.amount.units - exact_amount <= 500
}

// Whether these are results for `readings`, by each rule in SPEC.md.
pub spec fn Analysis.describes(
  self,
  readings: [Reading],
  concentration: Concentration,
  spacing: Spacing,
  method: Method,
) -> Bool {
  @concentration == concentration
    and @spacing == spacing
    and @method == method
    and readings.first()?.volume == @first_volume
    and readings.last()?.volume == @last_volume
    and every i, endpoint in @endpoints {
      start = if i == 0 { 0 } else { @endpoints[i - 1].volume }
      readings[0].volume < endpoint.volume < readings[readings.size - 1].volume
        and (i == 0 or endpoint.volume - start >= spacing)
        and follows(endpoint, start, concentration)
        and is_interpolated(endpoint.half_ph, endpoint.half_volume, readings)
    }
}

// Where `candidates` are too close together, or more than expected, those that come first are kept.
pub fn Analysis.new(
  measured: Curve,
  candidates: [Volume],
  concentration: Concentration,
  spacing: Spacing,
  method: Method = Method {},
) -> Analysis {
  claim result.concentration == concentration and result.spacing == spacing
  claim result.method == method
  claim result.first_volume == measured.readings[0].volume
  claim result.last_volume == measured.readings[measured.readings.size - 1].volume
  claim result.endpoints_found() == spaced(measured, candidates, spacing).size
  claim result.endpoints.map(endpoint => endpoint.volume) == rounded(
    reported(spaced(measured, candidates, spacing), method.expected),
    method.decimals,
    measured,
    spacing,
  )
  claim every endpoint in result.endpoints {
    is_interpolated(endpoint.half_ph, endpoint.half_volume, measured.readings)
  }

  claim every i, endpoint in result.endpoints {
    follows(endpoint, if i == 0 { 0 } else { result.endpoints[i - 1].volume }, concentration)
  }

  found = spaced(measured, candidates, spacing)
  volumes = rounded(reported(found, method.expected), method.decimals, measured, spacing)
  endpoints = List.filled_by(volumes.size, i => {
    endpoint_after(if i == 0 { 0 } else { volumes[i - 1] }, volumes[i], measured, concentration)
  })

  Analysis {
    concentration,
    spacing,
    first_volume: measured.first_volume(),
    last_volume: measured.last_volume(),
    endpoints,
    method,
    unreported: found.size - volumes.size,
  }
}

// How many endpoints the spacing leaves, whether or not they're reported.
pub fn Analysis.endpoints_found(self) -> Int { @endpoints.size + @unreported }

// The candidates that the spacing leaves, in the order that they were proposed.
fn spaced(measured: Curve, candidates: [Volume], spacing: Spacing) -> List<Volume> {
  claim every volume in result { candidates.has(volume) and is_inside(volume, measured) }
  claim every j in 0..result.size {
    every i in 0..j { not are_close(result[i], result[j], spacing) }
  }

  claim every j in 0..result.size {
    every i in 0..j { is_proposed_before(result[i], result[j], candidates) }
  }

  // No endpoint is lost, except to an earlier candidate that's kept close by.
  claim every i, candidate in candidates {
    if is_inside(candidate, measured) {
      any kept in result {
        are_close(kept, candidate, spacing) and candidates[..i + 1].has(kept)
      }
    }
  }

  var chosen = List<Volume>()
  for candidate in candidates {
    if not (measured.first_volume() < candidate < measured.last_volume()) { continue }
    if chosen.any(kept => (kept - candidate).abs() < spacing) { continue }
    chosen.push(candidate)
  }

  chosen
}

// The first of `found`, up to as many as are expected, in increasing volume.
fn reported(found: [Volume], expected: EndpointCount?) -> List<Volume> {
  claim result.size == min(found.size, expected else found.size)
  claim is_permutation(result, found[..result.size]) and result.is_sorted()

  found.first_items(expected else found.size).sorted()
}

// Rounding mustn't take an endpoint to an end of the curve, or too close to the next. Dropping one
// could give a person another's amount, so they all get the fewest further places that will do.
fn rounded(
  volumes: [Volume],
  decimals: Decimals,
  measured: Curve,
  spacing: Spacing,
) -> List<Volume> {
  proved require keeps_rules(volumes, measured, spacing)
  claim result.size == volumes.size and keeps_rules(result, measured, spacing)
  claim any places in decimals..7 {
    (every i, shown in result { is_rounded(shown, volumes[i], places) })
      and every fewer in decimals..places {
        not keeps_rules(volumes.map(volume => rounding.to_places(volume, fewer)), measured, spacing)
      }
  }

  // No endpoint moves by more than half of the burette's last place, or at all by default.
  claim every i, shown in result {
    2 * (shown.units - volumes[i].units).abs() <= rounding.last_place(decimals)
  }

  claim if decimals == 6 { result == volumes }

  for places in decimals..6 {
    invariant every fewer in decimals..places {
      not keeps_rules(volumes.map(volume => rounding.to_places(volume, fewer)), measured, spacing)
    }

    shown = volumes.map(volume => rounding.to_places(volume, places))
    if are_inside_and_apart(shown, measured, spacing) { return shown }
  }

  copy volumes
}

fn are_inside_and_apart(volumes: [Volume], measured: Curve, spacing: Spacing) -> Bool {
  claim result == keeps_rules(volumes, measured, spacing)

  for i, volume in volumes {
    if not (measured.first_volume() < volume < measured.last_volume()) { return false }
    if i > 0 and volume - volumes[i - 1] < spacing { return false }
  }

  true
}

fn endpoint_after(
  start: Volume,
  volume: Volume,
  measured: Curve,
  concentration: Concentration,
) -> Endpoint {
  require start <= volume
  claim result.volume == volume and follows(result, start, concentration)
  claim is_interpolated(result.half_ph, result.half_volume, measured.readings)

  half_volume = Milliliters.units((start.units + volume.units) / 2)

  // Both factors have 6 decimal places, and the amount has 9.
  amount = Millimoles.units(((volume - start).units * concentration.units + 500) / 1000)
  Endpoint { volume, half_volume, half_ph: measured.ph_at(half_volume), amount }
}
