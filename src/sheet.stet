// A run as a sheet for a lab notebook.
import csv
import ./report { RunView }
import ./rounding
import ./units {
  Grams, GramsPerMole, Milligrams, Milliliters, Millimoles, Molarity, MolesPerLiter, MolesPerMole,
  Percent, PhUnits,
}

const run_headings: List<Text> = [
  "Sample", "Uploaded", "Titrant (mol/L)", "Spacing (mL)", "Analyte (mmol)",
]

const endpoint_headings: List<Text> = [
  "Endpoint",
  "Equivalence volume (mL)",
  "Half-equivalence volume (mL)",
  "Half-equivalence pH",
  "Titrant since previous endpoint (mmol)",
]

// These come last, so that a notebook that was set up without them still finds its columns.
const assay_headings: List<Text> = [
  "Analyte (mol/L)",
  "Analyte (mg)",
  "Purity (%)",
  "No amount",
  "Endpoints found",
  "Endpoints expected",
  "Chosen endpoint",
  "Ratio (mol titrant/mol analyte)",
  "Blank (mL)",
  "Sample volume (mL)",
  "Molar mass (g/mol)",
  "Sample mass (g)",
  "Reanalysis of",
  "Decimals",
]

pub fn of_run(run: RunView) -> csv.Writer {
  // Every row is written, and nothing else but one row of headings.
  claim csv.Writer.write_row.calls.size == 1 + rows_of(run).size
  claim every row in rows_of(run) { csv.Writer.write_row(_, row) called }

  var sheet = csv.Writer.for_people(',', [:words])
  sheet.write_row(run_headings + endpoint_headings + assay_headings)
  for row in rows_of(run) { sheet.write_row(row) }
  sheet
}

// Each endpoint has a row, which repeats the run's details so that sheets can be pasted together.
// A run with no endpoints has one row, with only those.
fn rows_of(run: RunView) -> List<List<Text>> {
  claim result.size == max(run.endpoints.size, 1)
  claim every row in result {
    row.size == run_headings.size + endpoint_headings.size + assay_headings.size
      and row[0] == run.sample
      and MolesPerLiter.read(row[2]) == run.concentration_mol_per_l
      and Milliliters.read(row[3]) == run.spacing_ml
      and Millimoles.read(row[4]) == run.analyte_mmol
      and row[10..] == assay_cells(run)
  }

  // Each cell reads back as the reported number, or as no number where there's none.
  claim every i, endpoint in run.endpoints {
    rounding.reads_as(result[i][6], endpoint.volume_ml)
      and Milliliters.read(result[i][7]) == endpoint.half_volume_ml
      and PhUnits.read(result[i][8]) == endpoint.half_ph
      and Millimoles.read(result[i][9]) == endpoint.titrant_mmol
  }

  details: List<Text> = [
    run.sample,
    "{run.uploaded}",
    run.concentration_mol_per_l.text(),
    run.spacing_ml.text(),
    run.analyte_mmol?.text() else "",
  ]

  assay = assay_cells(run)
  if run.endpoints.is_empty() {
    return [details + endpoint_headings.map(_ => Text()) + assay]
  }

  List.filled_by(run.endpoints.size, i => {
    endpoint = run.endpoints[i]
    (copy details)
      + [
        "{i + 1}",
        rounding.text(endpoint.volume_ml, run.method.decimals),
        endpoint.half_volume_ml.text(),
        endpoint.half_ph?.text() else "",
        endpoint.titrant_mmol.text(),
      ]
      + assay
  })
}

fn assay_cells(run: RunView) -> List<Text> {
  claim result.size == assay_headings.size
  claim Molarity.read(result[0]) == run.analyte_mol_per_l
    and Milligrams.read(result[1]) == run.analyte_mg
    and Percent.read(result[2]) == run.purity_percent
    and MolesPerMole.read(result[7]) == run.method.ratio
    and Milliliters.read(result[8]) == run.method.blank
    and Milliliters.read(result[9]) == run.method.sample_volume
    and GramsPerMole.read(result[10]) == run.method.molar_mass
    and Grams.read(result[11]) == run.method.sample_mass

  method = run.method
  [
    run.analyte_mol_per_l?.text() else "",
    run.analyte_mg?.text() else "",
    run.purity_percent?.text() else "",
    run.no_amount?.name else "",
    "{run.endpoints_found}",
    if method.expected is some(count) { "{count}" } else { "" },
    match method.endpoint {
      :number(number) => "{number}"
      :word(word) => word
    },
    method.ratio.text(),
    method.blank.text(),
    method.sample_volume?.text() else "",
    method.molar_mass?.text() else "",
    method.sample_mass?.text() else "",
    run.reanalysis_of else "",
    "{method.decimals}",
  ]
}
