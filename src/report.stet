// A run as its owner is shown it. Responses have their own types, so that a field that's added to
// the stored Run isn't sent by accident.
import json { Json }
import ./state { Run }
import ./units { Concentration, Millimoles, Ph, Spacing, Volume }

pub data RunView {
  id: Text,
  sample: Text,
  uploaded: Moment,
  file_name: Text,
  concentration_mol_per_l: Concentration,
  spacing_ml: Spacing,
  first_volume_ml: Volume,
  last_volume_ml: Volume,
  analyte_mmol: Millimoles?,
  endpoints: List<EndpointView>,
}

pub RunView is Json { writes_null = true }

pub data EndpointView {
  volume_ml: Volume,
  half_volume_ml: Volume,
  half_ph: Ph?,
  titrant_mmol: Millimoles,
}

pub EndpointView is Json { writes_null = true }

pub fn view(id: Str, run: Run) -> RunView {
  results = run.analysis
  RunView {
    id,
    sample: run.sample,
    uploaded: run.uploaded,
    file_name: run.file_name,
    concentration_mol_per_l: results.concentration,
    spacing_ml: results.spacing,
    first_volume_ml: results.first_volume,
    last_volume_ml: results.last_volume,
    analyte_mmol: results.analyte_amount(),
    endpoints: results.endpoints.map(endpoint => EndpointView {
      volume_ml: endpoint.volume,
      half_volume_ml: endpoint.half_volume,
      half_ph: endpoint.half_ph,
      titrant_mmol: endpoint.amount,
    }),
  }
}
