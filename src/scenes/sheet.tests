// The sheet that a run is downloaded as.
import csv
import server/scenarios { Reply, TestClient }
import ../main { with_server }
import ./client { post_run, reanalyze, sign_up }
import ./exports {
  acetic_export, acetic_method, no_jump_export, phosphoric_export, phosphoric_method,
  two_jumps_export,
}

with scenarios

data Sheet { headings: List<Text>, rows: List<List<Text>> }

fn sheet_of(client: TestClient, run: Reply) -> Sheet {
  reply = client.get("/runs/{run.text_at("id")}/results.csv")
  expect reply.header("content-type") == "text/csv; charset=utf-8"
  expect reply.header("content-disposition").starts_with("attachment")
  lines = csv.rows(reply.body, ',')
  expect lines.all(line => line.size == lines[0].size)
  Sheet { headings: lines[0], rows: lines[1..] }
}

// Each row's cells from under one heading to under another, joined by bars.
fn Sheet.between(self, first: Str, last: Str) -> List<Text> {
  from = @headings.find(first) else panic("there's such a heading")
  to = @headings.find(last) else panic("there's such a heading")
  @rows.map(row => row[from..to + 1].join("|"))
}

fn Sheet.under(self, heading: Str) -> List<Text> { @between(heading, heading) }

const titrant_since = "Titrant since previous endpoint (mmol)"

test "the sheet's headings keep their order" {
  with_server(() => {
    ann = sign_up("ann")
    expect sheet_of(ann, post_run(ann)).headings == [
      "Sample",
      "Uploaded",
      "Titrant (mol/L)",
      "Spacing (mL)",
      "Analyte (mmol)",
      "Endpoint",
      "Equivalence volume (mL)",
      "Half-equivalence volume (mL)",
      "Half-equivalence pH",
      "Titrant since previous endpoint (mmol)",
      "Analyte (mol/L)",
      "Analyte (mg)",
      "Purity (%)",
      "No amount",
      "Endpoints found",
      "Endpoints expected",
      "Chosen endpoint",
      "Ratio (mol titrant/mol analyte)",
      "Blank (mL)",
      "Sample volume (mL)",
      "Molar mass (g/mol)",
      "Sample mass (g)",
      "Reanalysis of",
      "Decimals",
    ]
  })
}

test "the sheet has a row for each endpoint" {
  with_server(() => {
    ann = sign_up("ann")
    run = post_run(ann, sample: "maleic acid, old")
    details = "maleic acid, old|{run.text_at("uploaded")}|0.100000|0.500000|0.450000000"
    expect sheet_of(ann, run).between("Sample", titrant_since) == [
      "{details}|1|4.500000|2.250000|2.2250|0.450000000",
      "{details}|2|10.500000|7.500000|6.2500|0.600000000",
    ]
  })
}

test "the sheet's later columns have the assay and its method, in every row" {
  with_server(() => {
    ann = sign_up("ann")
    first = post_run(ann, acetic_export, method: acetic_method)
    sheet = sheet_of(ann, first)
    expect sheet.between("Analyte (mmol)", titrant_since)
      == ["2.018749000|1|20.237490|10.118745|4.7695|2.023749000"]
    expect sheet.between("Analyte (mol/L)", "Decimals")
      == ["0.080749960|121.229915|101.0249||1||1|1.000000|0.050000|25.000000|60.052000|0.120000||6"]

    second = post_run(ann, phosphoric_export, method: phosphoric_method)
    again = reanalyze(ann, second, "expected=3")
    cells =
      "|||too_few_endpoints|2|3|last|2.000000|0.000000||97.994000|0.116800|{second.text_at("id")}|6"
    expect sheet_of(ann, again).between("Analyte (mol/L)", "Decimals") == [cells, cells]
    steepest = sheet_of(ann, reanalyze(ann, second, "expected=1"))
    expect steepest.between("Endpoints found", "Endpoints expected") == ["2|1"]
  })
}

test "the sheet writes each equivalence volume to the decimals, and hides no further place" {
  with_server(() => {
    ann = sign_up("ann")
    two = sheet_of(ann, post_run(ann, acetic_export, method: "decimals=2 {acetic_method}"))
    expect two.between("Equivalence volume (mL)", titrant_since)
      == ["20.24|10.120000|4.7696|2.024000000"]
    expect two.under("Decimals") == ["2"]

    for (spacing, cells) in [("0.5", "10.132|20.260"), ("10.1285", "10.1315|20.2601")] {
      run = post_run(
        ann,
        phosphoric_export,
        spacing: spacing,
        method: "decimals=3 endpoint=last ratio=2",
      )
      three = sheet_of(ann, run)
      expect three.under("Equivalence volume (mL)").join("|") == cells
      expect three.under("Decimals") == ["3", "3"]
    }
  })
}

test "the sheet leaves blank what wasn't measured, and a sample's name can't run as a formula" {
  with_server(() => {
    ann = sign_up("ann")
    sheet = sheet_of(ann, post_run(ann, no_jump_export, "=1+1"))
    expect sheet.under("Sample") == ["'=1+1"]
    expect sheet.between("Analyte (mmol)", titrant_since) == ["|||||"]
    expect sheet.between("Analyte (mol/L)", "Decimals")
      == ["|||too_few_endpoints|0||1|1.000000|0.000000|||||6"]

    late_start = two_jumps_export.replace("0,2.0\n1,2.1\n2,2.2\n", "2.5,2.25\n")
    late = sheet_of(ann, post_run(ann, late_start))
    expect late.under("Equivalence volume (mL)")[0].starts_with("4.")
    expect late.under("Half-equivalence pH")[0] == ""
  })
}
