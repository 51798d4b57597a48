// A run as its owner is shown it. Responses have their own types, so that a field that's added to
// the stored Run isn't sent by accident.
import json { Json }
import ./method { EndpointCount }
import ./state { Run }
import ./units { Concentration, Millimoles, Ph, Spacing, Volume }

pub data RunView {
  id: Text,
  sample: Text,
  uploaded: Moment,
  file_name: Text,
  concentration_mol_per_l: Concentration,
  spacing_ml: Spacing,
  method: MethodView,
  first_volume_ml: Volume,
  last_volume_ml: Volume,
  analyte_mmol: Millimoles?,
  endpoints_found: Int,
  endpoints: List<EndpointView>,
}

pub RunView is Json { writes_null = true }

// These have the names of the form's fields.
pub data MethodView { expected: EndpointCount? }

pub MethodView is Json { writes_null = true }

pub data EndpointView {
  volume_ml: Volume,
  half_volume_ml: Volume,
  half_ph: Ph?,
  titrant_mmol: Millimoles,
}

pub EndpointView is Json { writes_null = true }

// Whether this has the run's details and each of its endpoints, in order and unchanged.
pub spec fn RunView.shows(self, id: Str, run: Run) -> Bool {
  stored = run.analysis
  @id == id
    and @sample == run.sample
    and @uploaded == run.uploaded
    and @file_name == run.file_name
    and @concentration_mol_per_l == stored.concentration
    and @spacing_ml == stored.spacing
    and @method.expected == stored.method.expected
    and @first_volume_ml == stored.first_volume
    and @last_volume_ml == stored.last_volume
    and @analyte_mmol == stored.endpoints.first()?.amount
    and @endpoints_found == stored.endpoints_found()
    and @endpoints.size == stored.endpoints.size
    and every i, shown in @endpoints {
      shown.volume_ml == stored.endpoints[i].volume
        and shown.half_volume_ml == stored.endpoints[i].half_volume
        and shown.half_ph == stored.endpoints[i].half_ph
        and shown.titrant_mmol == stored.endpoints[i].amount
    }
}

pub fn view(id: Str, run: Run) -> RunView {
  claim result.shows(id, run)

  // SPEC.md's rules hold of the numbers that a person is given.
  claim every i, shown in result.endpoints {
    result.first_volume_ml < shown.volume_ml < result.last_volume_ml
      and (i == 0 or shown.volume_ml - result.endpoints[i - 1].volume_ml >= result.spacing_ml)
  }

  results = run.analysis
  RunView {
    id,
    sample: run.sample,
    uploaded: run.uploaded,
    file_name: run.file_name,
    concentration_mol_per_l: results.concentration,
    spacing_ml: results.spacing,
    method: MethodView { expected: results.method.expected },
    first_volume_ml: results.first_volume,
    last_volume_ml: results.last_volume,
    analyte_mmol: results.analyte_amount(),
    endpoints_found: results.endpoints_found(),
    endpoints: results.endpoints.map(endpoint => EndpointView {
      volume_ml: endpoint.volume,
      half_volume_ml: endpoint.half_volume,
      half_ph: endpoint.half_ph,
      titrant_mmol: endpoint.amount,
    }),
  }
}

// No digit is lost on the way into JSON.
pub proof fn view_reads_back(shown: RunView) {
  claim json.try_decode<RunView>(json.encode(shown)) == shown
}
