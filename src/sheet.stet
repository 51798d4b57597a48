// A run as a sheet for a lab notebook.
import csv
import ./report { RunView }
import ./rounding
import ./units {
  Grams, GramsPerMole, Milligrams, Milliliters, Millimoles, Molarity, MolesPerLiter, MolesPerMole,
  Percent, PhUnits,
}

// These are in the sheet's order. Add a new one at the end, so that a notebook that was set up
// without it still finds its columns.
table Column        | heading: Text                            | is_of_endpoint: Bool = false {
  sample            | "Sample"
  uploaded          | "Uploaded"
  concentration     | "Titrant (mol/L)"
  spacing           | "Spacing (mL)"
  analyte_mmol      | "Analyte (mmol)"
  endpoint          | "Endpoint"                               | true
  volume            | "Equivalence volume (mL)"                | true
  half_volume       | "Half-equivalence volume (mL)"           | true
  half_ph           | "Half-equivalence pH"                    | true
  titrant_mmol      | "Titrant since previous endpoint (mmol)" | true
  analyte_mol_per_l | "Analyte (mol/L)"
  analyte_mg        | "Analyte (mg)"
  purity            | "Purity (%)"
  no_amount         | "No amount"
  endpoints_found   | "Endpoints found"
  expected          | "Endpoints expected"
  chosen_endpoint   | "Chosen endpoint"
  ratio             | "Ratio (mol titrant/mol analyte)"
  blank             | "Blank (mL)"
  sample_volume     | "Sample volume (mL)"
  molar_mass        | "Molar mass (g/mol)"
  sample_mass       | "Sample mass (g)"
  reanalysis_of     | "Reanalysis of"
  decimals          | "Decimals"
}

pub fn of_run(run: RunView) -> csv.Writer {
  // Every row is written, and nothing else but one row of headings.
  claim csv.Writer.write_row.calls.size == 1 + rows_of(run).size
  claim every row in rows_of(run) { csv.Writer.write_row(_, row) called }

  var sheet = csv.Writer.for_people(',', [:words])
  sheet.write_row(Column.all.map(column => column.heading))
  for row in rows_of(run) { sheet.write_row(row) }
  sheet
}

// Each endpoint has a row, which repeats the run's details so that sheets can be pasted together.
// A run with no endpoints has one row, with only those.
fn rows_of(run: RunView) -> List<List<Text>> {
  claim result.size == max(run.endpoints.size, 1)
  claim every row in result {
    row.size == Column.all.size and every column: Column {
      column.is_of_endpoint or cell(row, column) == detail(run, column)
    }
  }

  // An endpoint's cells read back as its numbers, or as no number where there's none.
  claim every i, endpoint in run.endpoints {
    rounding.reads_as(cell(result[i], :volume), endpoint.volume_ml)
      and Milliliters.read(cell(result[i], :half_volume)) == endpoint.half_volume_ml
      and PhUnits.read(cell(result[i], :half_ph)) == endpoint.half_ph
      and Millimoles.read(cell(result[i], :titrant_mmol)) == endpoint.titrant_mmol
  }

  details = Column.all.map(column => detail(run, column))
  if run.endpoints.is_empty() { return [details] }

  List.filled_by(run.endpoints.size, i => {
    endpoint = run.endpoints[i]
    var row = copy details
    row[Int(Column.endpoint)] = "{i + 1}"
    row[Int(Column.volume)] = rounding.text(endpoint.volume_ml, run.method.decimals)
    row[Int(Column.half_volume)] = endpoint.half_volume_ml.text()
    row[Int(Column.half_ph)] = endpoint.half_ph?.text() else ""
    row[Int(Column.titrant_mmol)] = endpoint.titrant_mmol.text()
    row
  })
}

spec fn cell(row: [Text], column: Column) -> Text { row[Int(column)] }

// What the run itself has in a column.
fn detail(run: RunView, column: Column) -> Text {
  // Each of these reads back as what the run reports, or as no number where there's none.
  claim match column {
    :sample => result == run.sample
    :concentration => MolesPerLiter.read(result) == run.concentration_mol_per_l
    :spacing => Milliliters.read(result) == run.spacing_ml
    :analyte_mmol => Millimoles.read(result) == run.analyte_mmol
    :analyte_mol_per_l => Molarity.read(result) == run.analyte_mol_per_l
    :analyte_mg => Milligrams.read(result) == run.analyte_mg
    :purity => Percent.read(result) == run.purity_percent
    :ratio => MolesPerMole.read(result) == run.method.ratio
    :blank => Milliliters.read(result) == run.method.blank
    :sample_volume => Milliliters.read(result) == run.method.sample_volume
    :molar_mass => GramsPerMole.read(result) == run.method.molar_mass
    :sample_mass => Grams.read(result) == run.method.sample_mass
    else => true
  }

  method = run.method
  match column {
    :sample => run.sample
    :uploaded => "{run.uploaded}"
    :concentration => run.concentration_mol_per_l.text()
    :spacing => run.spacing_ml.text()
    :analyte_mmol => run.analyte_mmol?.text() else ""
    :endpoint | :volume | :half_volume | :half_ph | :titrant_mmol => ""
    :analyte_mol_per_l => run.analyte_mol_per_l?.text() else ""
    :analyte_mg => run.analyte_mg?.text() else ""
    :purity => run.purity_percent?.text() else ""
    :no_amount => run.no_amount?.name else ""
    :endpoints_found => "{run.endpoints_found}"
    :expected => if method.expected is some(count) { "{count}" } else { "" }
    :chosen_endpoint => match method.endpoint {
      :number(number) => "{number}"
      :word(word) => word
    }
    :ratio => method.ratio.text()
    :blank => method.blank.text()
    :sample_volume => method.sample_volume?.text() else ""
    :molar_mass => method.molar_mass?.text() else ""
    :sample_mass => method.sample_mass?.text() else ""
    :reanalysis_of => run.reanalysis_of else ""
    :decimals => "{method.decimals}"
  }
}
