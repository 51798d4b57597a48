// How much analyte a run found, by its method. Each result is rounded once, from exact values, so
// none is worked out from another.
import ./analysis { Analysis }
import ./curve { Reading }
import ./method { Method }
import ./units { Milligrams, Millimoles, Molarity, Percent, Volume }

pub type NoAmount = too_few_endpoints | blank_too_large

pub data Assay {
  amount: Millimoles? = none,
  concentration: Molarity? = none,
  mass: Milligrams? = none,
  purity: Percent? = none,
  no_amount: NoAmount? = none,
}

// Whether `units` is the whole number that's nearest the fraction, with a half going up.
spec fn is_rounded(units: Int, numerator: Int, denominator: Int) -> Bool {
  -denominator < 2 * (units * denominator - numerator) <= denominator
}

// The reported endpoint that the method chooses, counted from 1.
spec fn chosen_number(analysis: Analysis) -> Int {
  match analysis.method.endpoint {
    :number(number) => number
    :last => analysis.endpoints.size
  }
}

// Whether this is the assay that README.md gives for `analysis`.
pub spec fn Assay.is_of(self, analysis: Analysis) -> Bool {
  (method, count, number) = (analysis.method, analysis.endpoints.size, chosen_number(analysis))
  if count < (method.expected else 0) or not (1 <= number <= count) {
    return self == Assay { no_amount: :too_few_endpoints }
  }

  volume = analysis.endpoints[number - 1].volume
  if method.blank >= volume { return self == Assay { no_amount: :blank_too_large } }

  // In mmol, the amount is `top / bottom`. The `units` of each factor are millionths.
  million = 1_000_000
  top = (volume.units - method.blank.units) * analysis.concentration.units
  bottom = method.ratio.units * million
  @no_amount is none
    and (@amount is some(mmol) and is_rounded(mmol.units, 1_000_000_000 * top, bottom))
    and (if method.sample_volume is some(ml) {
      @concentration is some(molarity)
        and is_rounded(molarity.units, 1_000_000_000 * top * million, bottom * ml.units)
    } else {
      @concentration is none
    })
    and (if method.molar_mass is some(per_mole) {
      @mass is some(mg) and is_rounded(mg.units, million * top * per_mole.units, bottom * million)
    } else {
      @mass is none
    })
    and (if method.molar_mass is some(per_mole) and method.sample_mass is some(grams) {
      @purity is some(percent)
        and is_rounded(
          percent.units,
          10_000 * 100 * top * per_mole.units,
          bottom * 1_000 * grams.units,
        )
    } else {
      @purity is none
    })
}

pub fn of(analysis: Analysis) -> Assay {
  claim result.is_of(analysis)
  claim never panics

  // A person is given an amount or a reason, and never both or a negative amount.
  claim (result.amount is none) != (result.no_amount is none)
  claim if result.amount is some(amount) { amount >= 0 }

  method = analysis.method
  volume = chosen_volume(analysis) else return Assay { no_amount: :too_few_endpoints }
  if method.blank >= volume { return Assay { no_amount: :blank_too_large } }

  // This is in trillionths of a mmol, since every number of a method has 6 decimal places.
  titrant = i128((volume - method.blank).units) * analysis.concentration.units
  ratio = i128(method.ratio.units)
  var assay = Assay { amount: Millimoles.units(rounded(titrant * 1_000, ratio)) }
  if method.sample_volume is some(ml) {
    assay.concentration = Molarity.units(rounded(titrant * 1_000_000_000, ratio * ml.units))
  }

  if method.molar_mass is some(per_mole) {
    assay.mass = Milligrams.units(rounded(titrant * per_mole.units, ratio * 1_000_000))
    if method.sample_mass is some(grams) {
      assay.purity = Percent.units(rounded(titrant * per_mole.units, ratio * grams.units * 1_000))
    }
  }

  assay
}

// With the default method, the amount is the titrant up to the first endpoint. So runs that were
// saved before there were methods keep theirs.
pub proof fn default_amount_is_titrant_used(analysis: Analysis, readings: [Reading]) {
  require analysis.describes(readings, analysis.concentration, analysis.spacing, Method {})
  claim of(analysis).amount == analysis.endpoints.first()?.amount
}

// If an expected endpoint is missing, there's no telling which of the others is the chosen one.
fn chosen_volume(analysis: Analysis) -> Volume? {
  endpoints = analysis.endpoints
  if analysis.method.expected is some(expected) and endpoints.size < expected { return none }
  match analysis.method.endpoint {
    :number(number) => endpoints.get(number - 1)?.volume
    :last => endpoints.last()?.volume
  }
}

fn rounded(numerator: i128, denominator: i128) -> Int {
  require numerator >= 0, denominator >= 1
  claim is_rounded(result, numerator, denominator)

  Int((2 * numerator + denominator) / (2 * denominator))
}
