// A run as its owner is shown it. Responses have their own types, so that a field that's added to
// the stored Run isn't sent by accident.
import json { Json }
import ./assay { Assay, NoAmount }
import ./method { EndpointCount, Method }
import ./rounding { Decimals }
import ./state { Run }
import ./units {
  Concentration, Milligrams, Millimoles, Molarity, MolarMass, Percent, Ph, Ratio, SampleMass,
  SampleVolume, Spacing, Volume,
}

pub data RunView {
  id: Text,
  sample: Text,
  uploaded: Moment,
  file_name: Text,
  reanalysis_of: Text?,
  concentration_mol_per_l: Concentration,
  spacing_ml: Spacing,
  method: MethodView,
  first_volume_ml: Volume,
  last_volume_ml: Volume,
  analyte_mmol: Millimoles?,
  analyte_mol_per_l: Molarity?,
  analyte_mg: Milligrams?,
  purity_percent: Percent?,
  no_amount: NoAmount?,
  endpoints_found: Int,
  endpoints: List<EndpointView>,
}

pub RunView is Json { writes_null = true }

// These have the names of the form's fields.
pub data MethodView {
  expected: EndpointCount?,
  endpoint: ChoiceView,
  ratio: Ratio,
  blank: Volume,
  sample_volume: SampleVolume?,
  molar_mass: MolarMass?,
  sample_mass: SampleMass?,
  decimals: Decimals,
}

pub MethodView is Json { writes_null = true }

// In JSON, this is a bare number or "last".
pub type ChoiceView = number(EndpointCount) | word(Text)

pub ChoiceView is Json { tag = :untagged }

pub data EndpointView {
  volume_ml: Volume,
  half_volume_ml: Volume,
  half_ph: Ph?,
  titrant_mmol: Millimoles,
}

pub EndpointView is Json { writes_null = true }

// Whether this has the run's details, its assay and each of its endpoints, in order and unchanged.
pub spec fn RunView.shows(self, id: Str, run: Run) -> Bool {
  stored = run.analysis
  analyte = Assay {
    amount: @analyte_mmol,
    concentration: @analyte_mol_per_l,
    mass: @analyte_mg,
    purity: @purity_percent,
    no_amount: @no_amount,
  }

  @id == id
    and @sample == run.sample
    and @uploaded == run.uploaded
    and @file_name == run.file_name
    and @reanalysis_of == run.reanalysis_of
    and @concentration_mol_per_l == stored.concentration
    and @spacing_ml == stored.spacing
    and @method.shows(stored.method)
    and @first_volume_ml == stored.first_volume
    and @last_volume_ml == stored.last_volume
    and analyte.is_of(stored)
    and @endpoints_found == stored.endpoints_found()
    and @endpoints.size == stored.endpoints.size
    and every i, shown in @endpoints {
      shown.volume_ml == stored.endpoints[i].volume
        and shown.half_volume_ml == stored.endpoints[i].half_volume
        and shown.half_ph == stored.endpoints[i].half_ph
        and shown.titrant_mmol == stored.endpoints[i].amount
    }
}

spec fn MethodView.shows(self, method: Method) -> Bool {
  @expected == method.expected
    and (match method.endpoint {
      :number(number) => @endpoint == :number(number)
      :last => @endpoint == :word("last")
    })
    and @ratio == method.ratio
    and @blank == method.blank
    and @sample_volume == method.sample_volume
    and @molar_mass == method.molar_mass
    and @sample_mass == method.sample_mass
    and @decimals == method.decimals
}

pub fn view(id: Str, run: Run) -> RunView {
  claim result.shows(id, run)

  // SPEC.md's rules hold of the numbers that a person is given.
  claim every i, shown in result.endpoints {
    result.first_volume_ml < shown.volume_ml < result.last_volume_ml
      and (i == 0 or shown.volume_ml - result.endpoints[i - 1].volume_ml >= result.spacing_ml)
  }

  results = run.analysis
  analyte = assay.of(results)
  RunView {
    id,
    sample: run.sample,
    uploaded: run.uploaded,
    file_name: run.file_name,
    reanalysis_of: run.reanalysis_of,
    concentration_mol_per_l: results.concentration,
    spacing_ml: results.spacing,
    method: method_view(results.method),
    first_volume_ml: results.first_volume,
    last_volume_ml: results.last_volume,
    analyte_mmol: analyte.amount,
    analyte_mol_per_l: analyte.concentration,
    analyte_mg: analyte.mass,
    purity_percent: analyte.purity,
    no_amount: analyte.no_amount,
    endpoints_found: results.endpoints_found(),
    endpoints: results.endpoints.map(endpoint => EndpointView {
      volume_ml: endpoint.volume,
      half_volume_ml: endpoint.half_volume,
      half_ph: endpoint.half_ph,
      titrant_mmol: endpoint.amount,
    }),
  }
}

fn method_view(method: Method) -> MethodView {
  MethodView {
    expected: method.expected,
    endpoint: match method.endpoint {
      :number(number) => :number(number)
      :last => :word("last")
    },
    ratio: method.ratio,
    blank: method.blank,
    sample_volume: method.sample_volume,
    molar_mass: method.molar_mass,
    sample_mass: method.sample_mass,
    decimals: method.decimals,
  }
}

// No digit is lost on the way into JSON.
pub proof fn view_reads_back(shown: RunView) {
  claim json.try_decode<RunView>(json.encode(shown)) == shown
}
