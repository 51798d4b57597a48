// A run as a sheet for a lab notebook.
import csv
import ./report { RunView }

const run_headings: List<Text> = [
  "Sample", "Uploaded", "Titrant (mol/L)", "Spacing (mL)", "Analyte (mmol)",
]

const endpoint_headings: List<Text> = [
  "Endpoint",
  "Equivalence volume (mL)",
  "Half-equivalence volume (mL)",
  "Half-equivalence pH",
  "Titrant since previous endpoint (mmol)",
]

// Each endpoint has a row, which repeats the run's details so that sheets can be pasted together.
// A run with no endpoints has one row, with only those.
pub fn of_run(run: RunView) -> csv.Writer {
  var sheet = csv.Writer.for_people(',', [:words])
  sheet.write_row(run_headings + endpoint_headings)
  details: List<Text> = [
    run.sample,
    "{run.uploaded}",
    run.concentration_mol_per_l.text(),
    run.spacing_ml.text(),
    run.analyte_mmol?.text() else "",
  ]

  if run.endpoints.is_empty() {
    sheet.write_row(details + endpoint_headings.map(_ => Text()))
  }

  for i, endpoint in run.endpoints {
    sheet.write_row(
      (copy details) + [
        "{i + 1}",
        endpoint.volume_ml.text(),
        endpoint.half_volume_ml.text(),
        endpoint.half_ph?.text() else "",
        endpoint.titrant_mmol.text(),
      ]
    )
  }

  sheet
}
