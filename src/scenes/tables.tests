// How an uploaded file's table is read or refused, and which of its columns are used.
import server/scenarios
import ../main { with_server }
import ./client { post_run, sign_up, volumes_of }
import ./exports { blank_phs, dosed_export, hydrochloric_phs, numbers_in }

with scenarios

// What a column of hydrochloric acid's table holds. Only the first two are its curve.
type Column =
  | volume
  | ph
  | blank_ph
  | target_ph
  | ph_change
  | increment
  | drops
  | volts
  | sample
  | total
  | burette
  | microliters  // These are doses a tenth as large.
  | small_total  // This is the total with those doses.

fn Column.cells(self) -> List<Text> {
  (phs, blanks) = (numbers_in(hydrochloric_phs), numbers_in(blank_phs))
  List.filled_by(phs.size, i => {
    volume = F64(i) / 2.0
    match self {
      :volume => "{volume}"
      :ph => "{phs[i]}"
      :blank_ph => "{blanks[i]}"
      :target_ph => "7"
      :ph_change => "{phs[i] - phs[max(i - 1, 0)]}"
      :increment => "0.5"
      :drops => "{i * 10}"
      :volts => "0.3"
      :sample => "50"
      :total => "{volume + 50.0}"
      :burette => "{(volume + 3.2).to_fixed(1)}"
      :microliters => "{i * 50}"
      :small_total => "{(50.0 + volume / 10.0).to_fixed(2)}"
    }
  })
}

fn table_under(headings: Str, columns: [Column] = [:volume, :ph]) -> Text {
  cells = columns.map(column => column.cells())
  rows = List.filled_by(cells[0].size, i => cells.map(column => column[i]).join(","))
  "{headings}\n{rows.join("\n")}"
}

// Hydrochloric acid's pHs, with volumes from 0 to 1400.
fn microliters_under(heading: [u8]) -> List<u8> {
  export = dosed_export(0.0, hydrochloric_phs, step: 50.0)
  concat([heading, export.trim_prefix("Volume (mL)")])
}

test "an export whose volumes fail to increase is rejected with every such row, and isn't saved" {
  with_server(() => {
    ann = sign_up("ann")
    reply = post_run(ann, "Sample 7\nV,pH\n0,2\n1,3\n1,4\n\n3,5\n2,6\n4,7\n")
    expect reply.status() == 422 and reply.text_at("error") == "volumes_not_increasing"
    expect reply.json_at("rows") == "[5,8]"
    expect ann.get("/runs").int_at("runs.size") == 0
  })
}

test "an export that can't be read is rejected with the reason" {
  with_server(() => {
    ann = sign_up("ann")
    for (export, code, rows) in [
      ("", "no_table", "[]"),
      ("V,pH\n0,2\n", "too_few_readings", "[]"),
      ("V,pH\n0,2\n1,\n2,4\n", "unreadable_rows", "[3]"),
    ] {
      reply = post_run(ann, export)
      expect reply.status() == 422 and reply.text_at("error") == code
      expect reply.json_at("rows") == rows
    }
  })
}

test "the curve's own columns are read, whatever stands beside them" {
  export = each(
    table_under("Volume (mL),pH change,pH", [:volume, :ph_change, :ph]),
    table_under("Volume (mL),Change in pH,pH", [:volume, :ph_change, :ph]),
    table_under("Volume (mL),pH slope,pH", [:volume, :ph_change, :ph]),
    table_under("Change in volume (mL),Volume (mL),pH", [:increment, :volume, :ph]),
    table_under("Rate (mL/hr),Volume (mL),pH", [:increment, :volume, :ph]),
    table_under("Flow (mL per min),Volume (mL),pH", [:increment, :volume, :ph]),
    table_under("Volume (mL),Sample pH,Blank pH", [:volume, :ph, :blank_ph]),
    table_under("Volume (mL),pH of sample"),
    table_under("Sample volume (mL),Volume (mL),pH", [:sample, :volume, :ph]),
    table_under("Burette reading (mL),Volume added (mL),pH", [:burette, :volume, :ph]),
    table_under("Total volume (mL),NaOH added (mL),pH", [:total, :volume, :ph]),
    table_under("Volume added to sample (mL),pH,Total volume (mL)", [:volume, :ph, :total]),
    table_under("Volume (mL),Target pH,pH", [:volume, :target_ph, :ph]),
    table_under("Burette reading (mL),pH"),
    table_under("Volume (drops),Volume (mL),pH", [:drops, :volume, :ph]),
    table_under("Volume drops,Total volume added (mL),pH", [:drops, :volume, :ph]),
    table_under("Potential (V),Burette reading (mL),pH", [:volts, :volume, :ph]),
    table_under("Sample volume (mL),Burette reading (mL),pH", [:sample, :volume, :ph]),
    table_under("Change in volume (mL),Total volume (mL),pH", [:increment, :volume, :ph]),
    table_under("Total volume (mL),pH"),
    table_under("Drops,Total volume (mL),pH", [:drops, :volume, :ph]),
    table_under("NaOH (g),Total volume (mL),pH", [:drops, :volume, :ph]),
  )

  with_server(() => {
    run = post_run(sign_up("ann"), export)
    expect run.status() == 201
    expect volumes_of(run) == ["10.247626"] and run.json_at("analyte_mmol") == "1.024762600"
  })
}

test "a total or a burette's reading isn't analyzed in place of a volume that's ruled out" {
  export = each(
    table_under("V/10⁻³ mL,Total volume (mL),pH", [:microliters, :small_total, :ph]),
    table_under("Total volume (mL),V/10⁻³ mL,pH", [:small_total, :microliters, :ph]),
    table_under("Volume drops,Total volume (mL),pH", [:drops, :total, :ph]),
    table_under("Burette reading (mL),Volume added (×10⁻³ mL),pH", [:burette, :volume, :ph]),
    table_under("Volume LiOH,Total volume (mL),pH", [:volume, :total, :ph]),
    table_under("Volume drops,Total volume,pH\ndrops,mL,pH", [:drops, :total, :ph]),
  )

  with_server(() => {
    ann = sign_up("ann")
    reply = post_run(ann, export)
    expect reply.status() == 422 and reply.text_at("error") == "no_table"
    expect ann.get("/runs").json_at("runs") == "[]"
  })
}

test "a remark that looks like headings makes every row under refused headings unreadable" {
  export =
    table_under("Stop volume,Stop pH\nVolume drops,Total volume (mL),pH", [:drops, :volume, :ph])
  with_server(() => {
    ann = sign_up("ann")
    reply = post_run(ann, export)
    expect reply.status() == 422 and reply.text_at("error") == "unreadable_rows"
    expect reply.json_at("rows") == "[{List.filled_by(30, i => "{i + 2}").join(",")}]"
    expect ann.get("/runs").json_at("runs") == "[]"
  })
}

test "microliters are read as that, however their heading is spaced or bracketed" {
  heading = each(
    "Volume (µL)",
    "Volume NaOH\u{a0}µL",
    "Volume （µL）",
    "Volume (µL ± 0.5)",
    "Volume (µL) ± 10",
  )

  with_server(() => {
    expect volumes_of(post_run(sign_up("ann"), microliters_under(heading))) == ["1.024763"]
  })
}

test "a heading with a scale, or a unit that isn't known, is refused" {
  heading: List<u8> = each(
    concat(["V/10⁻³ mL"]),
    concat(["V (×10⁻³ mL)"]),
    concat(["V (mL x 10^-3)"]),
    concat(["V/10⁻³ cm³"]),
    concat(["V/10⁻³ mL ± 1"]),
    concat(["V (×10⁻³ mL) ± 0.5"]),
    concat(["Volume (mL) x 1000 Run #10"]),
    concat(["Volume (± 50 µL)"]),
    concat(["Volume drops"]),
    concat(["Volume ", [0xE6], "L"]),
    concat(["25 ", [0xB0], "C\nVolume µL"]),
  )

  with_server(() => {
    reply = post_run(sign_up("ann"), microliters_under(heading))
    expect reply.status() == 422 and reply.text_at("error") == "no_table"
  })
}

test "a heading's uncertainty or run number is no scale" {
  export: List<u8> = each(
    concat([table_under("Volume of NaOH / cm³ ± 0.05,pH ± 0.01")]),
    concat(["Volume of NaOH / cm", [0xB3, ' ', 0xB1], " 0.05,pH ", [0xB1], table_under(" 0.01")]),
    concat([table_under("Volume (mL ± 0.05),pH (± 0.01)")]),
    concat([table_under("Volume of NaOH / cm3 (±0.05),pH")]),
    concat([table_under("V ± 0.05 (mL),pH")]),
    concat([table_under("V / mL ± 0.1,pH")]),
    concat([table_under("Volume ± 0.05,pH")]),
    concat([table_under("Volume (mL) +/- 0.05,pH")]),
    concat([table_under("Volume (mL) +-0.05,pH")]),
    concat([table_under("V (mL) ± 0.05,pH ± 0.01").replace(",", ";").replace(".", ",")]),
    concat([table_under("Volume (mL) Run #10,pH Run #10")]),
    concat([table_under("Run #100 Volume (mL),pH")]),
    concat([table_under("Volume (mL) ± 50 µL,pH")]),
    concat([
      table_under("Volume of NaOH (cm3) ± 0.05,Total volume (cm3),pH", [:volume, :total, :ph]),
    ]),
    concat([
      table_under("Burette reading (mL),Volume added (mL ± 0.05),pH", [:burette, :volume, :ph]),
    ]),
  )

  with_server(() => {
    run = post_run(sign_up("ann"), export)
    expect run.status() == 201
    expect volumes_of(run) == ["10.247626"] and run.json_at("analyte_mmol") == "1.024762600"
  })
}
