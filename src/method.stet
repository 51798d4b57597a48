// A person's method: which of a curve's endpoints count, and how the assay follows from them.
import error
import multipart
import ./fields { is_decimal, sent }
import ./rounding { Decimals }
import ./units {
  Grams, GramsPerMole, Milliliters, MolarMass, MolesPerMole, Ratio, SampleMass, SampleVolume,
  Volume,
}

pub type EndpointCount = Int where 1 <= it <= 100

// One of the reported endpoints, which are numbered from 1 by volume.
pub type Choice = number(EndpointCount) | last

// Runs that were saved with no method are read with these defaults, so they mustn't change.
pub data Method {
  expected: EndpointCount? = none,  // Only this many endpoints are reported.
  endpoint: Choice = :number(1),    // This one gives the amount.
  ratio: Ratio = 1,                 // Moles of titrant for each of analyte, up to that endpoint.
  blank: Volume = 0,
  sample_volume: SampleVolume? = none,
  molar_mass: MolarMass? = none,
  sample_mass: SampleMass? = none,
  decimals: Decimals = 6,  // Endpoints are reported to this many places.
}

pub const field_names: List<Text> = [
  "expected", "endpoint", "ratio", "blank", "sample_volume", "molar_mass", "sample_mass",
  "decimals",
]

// A field that's left out keeps its value in `kept`, and a blank one gets its default. Fails with a
// 400 that names the first that's wrong.
pub fn read(form: multipart.Form, kept: Method) -> Method {
  claim if succeeds {
    match sent(form, "expected") {
      none => result.expected == kept.expected
      some(text) => if text.is_empty() {
        result.expected is none
      } else {
        result.expected is some(count) and text.to_int() == count
      }
    }
  }

  claim if succeeds {
    match sent(form, "endpoint") {
      none => result.endpoint == kept.endpoint
      some(text) => match result.endpoint {
        :number(number) => if text.is_empty() { number == 1 } else { text.to_int() == number }
        :last => text == "last"
      }
    }
  }

  claim if succeeds {
    is_decimal<MolesPerMole>(result.ratio, sent(form, "ratio"), kept.ratio, 1)
      and is_decimal<Milliliters>(result.blank, sent(form, "blank"), kept.blank, 0)
      and is_decimal<Milliliters>(
        result.sample_volume,
        sent(form, "sample_volume"),
        kept.sample_volume,
        none,
      )
      and is_decimal<GramsPerMole>(
        result.molar_mass,
        sent(form, "molar_mass"),
        kept.molar_mass,
        none,
      )
      and is_decimal<Grams>(result.sample_mass, sent(form, "sample_mass"), kept.sample_mass, none)
  }

  claim if succeeds {
    match sent(form, "decimals") {
      none => result.decimals == kept.decimals
      some(text) => if text.is_empty() {
        result.decimals == 6
      } else {
        text.to_int() == result.decimals
      }
    }
  }

  // No method is accepted that could never give what it asks for.
  claim if succeeds and result.endpoint is :number(number) { number <= (result.expected else 100) }
  claim if succeeds and result.sample_mass is not none { result.molar_mass is not none }

  expected = fields.optional(
    form,
    "expected",
    kept.expected,
    read_count,
    "must be a whole number from 1 to 100",
  )

  endpoint = fields.optional(
    form,
    "endpoint",
    kept.endpoint,
    read_choice,
    "must be a whole number from 1 to 100, or last",
  )

  if endpoint is some(:number(number)) and expected is some(count) and number > count {
    fail error.with_field(error.bad_request("can't be more than expected"), "endpoint")
  }

  ratio = fields.optional(
    form,
    "ratio",
    kept.ratio,
    text => Ratio.of(try MolesPerMole.read(text)),
    "must be from 0.1 to 100, with up to 6 decimal places",
  )

  blank = fields.optional(
    form,
    "blank",
    kept.blank,
    text => Volume.of(try Milliliters.read(text)),
    "must be in mL, from 0 to 10000, with up to 6 decimal places",
  )

  sample_volume = fields.optional(
    form,
    "sample_volume",
    kept.sample_volume,
    text => SampleVolume.of(try Milliliters.read(text)),
    "must be in mL, from 0.01 to 10000, with up to 6 decimal places",
  )

  molar_mass = fields.optional(
    form,
    "molar_mass",
    kept.molar_mass,
    text => MolarMass.of(try GramsPerMole.read(text)),
    "must be in g/mol, from 1 to 10000, with up to 6 decimal places",
  )

  sample_mass = fields.optional(
    form,
    "sample_mass",
    kept.sample_mass,
    text => SampleMass.of(try Grams.read(text)),
    "must be in g, from 0.0001 to 10000, with up to 6 decimal places",
  )

  if sample_mass is not none and molar_mass is none {
    fail error.with_field(error.bad_request("is needed with a sample mass"), "molar_mass")
  }

  decimals = fields.optional(
    form,
    "decimals",
    kept.decimals,
    text => Decimals.of(try text.to_int()),
    "must be a whole number from 1 to 6",
  )

  defaults = Method {}
  Method {
    expected,
    endpoint: endpoint else defaults.endpoint,
    ratio: ratio else defaults.ratio,
    blank: blank else defaults.blank,
    sample_volume,
    molar_mass,
    sample_mass,
    decimals: decimals else defaults.decimals,
  }
}

fn read_count(text: Str) -> EndpointCount? { EndpointCount.of(try text.to_int()) }

fn read_choice(text: Str) -> Choice? {
  if text == "last" { :last } else { :number(try read_count(text)) }
}
