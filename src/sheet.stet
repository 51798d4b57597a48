// A run as a sheet for a lab notebook.
import csv
import ./report { RunView }
import ./units { Milliliters, Millimoles, MolesPerLiter, PhUnits }

const run_headings: List<Text> = [
  "Sample", "Uploaded", "Titrant (mol/L)", "Spacing (mL)", "Analyte (mmol)",
]

const endpoint_headings: List<Text> = [
  "Endpoint",
  "Equivalence volume (mL)",
  "Half-equivalence volume (mL)",
  "Half-equivalence pH",
  "Titrant since previous endpoint (mmol)",
]

pub fn of_run(run: RunView) -> csv.Writer {
  // Every row is written, and nothing else but one row of headings.
  claim csv.Writer.write_row.calls.size == 1 + rows_of(run).size
  claim every row in rows_of(run) { csv.Writer.write_row(_, row) called }

  var sheet = csv.Writer.for_people(',', [:words])
  sheet.write_row(run_headings + endpoint_headings)
  for row in rows_of(run) { sheet.write_row(row) }
  sheet
}

// Each endpoint has a row, which repeats the run's details so that sheets can be pasted together.
// A run with no endpoints has one row, with only those.
fn rows_of(run: RunView) -> List<List<Text>> {
  claim result.size == max(run.endpoints.size, 1)
  claim every row in result {
    row.size == run_headings.size + endpoint_headings.size
      and row[0] == run.sample
      and MolesPerLiter.read(row[2]) == run.concentration_mol_per_l
      and Milliliters.read(row[3]) == run.spacing_ml
      and Millimoles.read(row[4]) == run.analyte_mmol
  }

  // Each cell reads back as the reported number, or as no number where there's none.
  claim every i, endpoint in run.endpoints {
    Milliliters.read(result[i][6]) == endpoint.volume_ml
      and Milliliters.read(result[i][7]) == endpoint.half_volume_ml
      and PhUnits.read(result[i][8]) == endpoint.half_ph
      and Millimoles.read(result[i][9]) == endpoint.titrant_mmol
  }

  details: List<Text> = [
    run.sample,
    "{run.uploaded}",
    run.concentration_mol_per_l.text(),
    run.spacing_ml.text(),
    run.analyte_mmol?.text() else "",
  ]

  if run.endpoints.is_empty() { return [details + endpoint_headings.map(_ => Text())] }
  List.filled_by(run.endpoints.size, i => {
    endpoint = run.endpoints[i]
    (copy details) + [
      "{i + 1}",
      endpoint.volume_ml.text(),
      endpoint.half_volume_ml.text(),
      endpoint.half_ph?.text() else "",
      endpoint.titrant_mmol.text(),
    ]
  })
}
