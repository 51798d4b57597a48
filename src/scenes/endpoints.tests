// Which endpoints an uploaded curve gets. inflections.tests tries the search on many more curves.
import server/scenarios { Reply }
import ../main { with_server }
import ./client { has_no_amount, is_between, post_run, sign_up, volumes_of }
import ./exports {
  acetic_phs_before_jump, blank_phs, dosed_export, hydrochloric_phs, no_jump_export, numbers_in,
  phosphoric_export,
}

with scenarios

// Acetic acid, whose pH doesn't move with the first dose. It jumps after the 22nd reading.
const slow_start_phs = """
  3.23 3.23 3.58 3.83 4.01 4.16 4.28 4.38 4.48 4.57 4.66 4.74 4.83 4.92
  5.01 5.10 5.20 5.32 5.46 5.64 5.89 6.46 10.70 11.12 11.33 11.46 11.57 11.65
  """

fn upside_down(phs: Str) -> Text { numbers_in(phs).map(ph => "{14 - ph}").join(" ") }

// The meter updates at every fifth reading, and those are 0.1 mL apart.
fn in_stairs(phs: Str) -> Text {
  dosed_export(0.0, phs.words().map(ph => "{ph} ".repeat(5)).join(""), step: 0.1)
}

fn post_readings(first_volume: F64, phs: Str) -> Reply {
  post_run(sign_up("ann"), dosed_export(first_volume, phs))
}

fn has_endpoints_between(run: Reply, ranges: [(F64, F64)]) -> Bool {
  if run.int_at("endpoints.size") != ranges.size { return false }
  for i, (low, high) in ranges {
    if not is_between(run, "endpoints.{i}.volume_ml", low, high) { return false }
  }

  true
}

test "a run reports its endpoints, half-equivalence points and amounts" {
  with_server(() => {
    run = post_run(sign_up("ann"))
    expect run.json_at("endpoints.0")
      == `{"volume_ml":4.500000,"half_volume_ml":2.250000,"half_ph":2.2250,"titrant_mmol":0.450000000}`
    expect run.json_at("endpoints.1")
      == `{"volume_ml":10.500000,"half_volume_ml":7.500000,"half_ph":6.2500,"titrant_mmol":0.600000000}`
    expect run.int_at("endpoints.size") == 2 and run.json_at("analyte_mmol") == "0.450000000"
    expect run.json_at("first_volume_ml") == "0.000000"
      and run.json_at("last_volume_ml") == "15.000000"
  })
}

test "of two endpoints that are closer than the spacing, the steeper is reported" {
  with_server(() => {
    ann = sign_up("ann")
    expect post_run(ann, spacing: "6").int_at("endpoints.size") == 2
    run = post_run(ann, spacing: "6.000001")
    expect run.int_at("endpoints.size") == 1 and run.json_at("endpoints.0.volume_ml") == "10.500000"
  })
}

test "a false early endpoint is left out if only one is expected" {
  export = dosed_export(10.0, """
    4.16 4.20 4.24 4.29 4.33 4.37 4.42 4.47 5.12 5.17 5.23 5.29 5.35 5.42
    5.50 5.58 5.69 5.82 5.99 6.25 6.95 10.72 11.09 11.28 11.41 11.51 11.59
    """)

  with_server(() => {
    ann = sign_up("ann")
    both = post_run(ann, export)
    expect volumes_of(both) == ["13.750038", "20.237490"] and both.int_at("endpoints_found") == 2
    expect both.json_at("analyte_mmol") == "1.375003800"

    run = post_run(ann, export, method: "expected=1")
    expect run.int_at("endpoints_found") == 2 and run.int_at("method.expected") == 1
    expect run.json_at("endpoints")
      == `[{"volume_ml":20.237490,"half_volume_ml":10.118745,"half_ph":4.1695,"titrant_mmol":2.023749000}]`
    expect run.json_at("analyte_mmol") == "2.023749000"
  })
}

test "the steepest endpoints are reported, and not the first or the tallest" {
  // The jump at 5.5 mL gains 4 pH in a step, the one at 11.5 mL gains 2.5, and the last, which is
  // dosed ten times as finely, gains 1.
  export = """
    V,pH
    0,1.0\n1,1.1\n2,1.2\n3,1.3\n4,1.4\n5,1.5\n6,5.5\n7,5.6\n8,5.7\n9,5.8\n10,5.9\n11,6.0
    12,8.5\n13,8.6\n14,8.7\n15,8.8\n16,8.9\n17,9.0\n17.1,9.01\n17.2,9.02\n17.3,9.03\n17.4,9.04
    17.5,10.04\n17.6,10.05\n17.7,10.06\n17.8,10.07\n17.9,10.08
    """

  with_server(() => {
    ann = sign_up("ann")
    expect volumes_of(post_run(ann, export)) == ["5.500000", "11.500000", "17.450000"]
    expect volumes_of(post_run(ann, export, method: "expected=2")) == ["5.500000", "17.450000"]
    expect volumes_of(post_run(ann, export, method: "expected=1")) == ["17.450000"]
  })
}

test "a curve with no jump is saved, with no endpoints and no amount" {
  with_server(() => {
    run = post_run(sign_up("ann"), no_jump_export)
    expect run.status() == 201
    expect run.json_at("endpoints") == "[]" and has_no_amount(run, "too_few_endpoints")
  })
}

test "a curve with too many jumps is rejected" {
  with_server(() => {
    stairs = List.filled_by(2_100, i => "{i},{1_000 + i + i / 20 * 110}e-3").join("\n")
    reply = post_run(sign_up("ann"), stairs)
    expect reply.status() == 422 and reply.text_at("error") == "too_many_jumps"
  })
}

test "an endpoint is where the pH jumped, though it then sinks back" {
  rest = each(
    "11.40 11.35 11.30 11.35 11.45 11.55 11.62 11.67 11.71 11.74 11.77",
    "10.90 10.70 10.55 10.40",
    "11.60 11.30 11.10 11.30 11.45 11.55 11.60 11.65 11.70",
  )

  with_server(() => {
    run = post_readings(10.0, "{acetic_phs_before_jump} {rest}")
    expect run.int_at("endpoints.size") == 1
    expect is_between(run, "endpoints.0.volume_ml", 20.0, 20.5)
    expect is_between(run, "analyte_mmol", 2.0, 2.05)
    expect is_between(run, "endpoints.0.half_ph", 4.76, 4.78)
  })
}

test "a falling curve's endpoint is where the pH dropped, though it then creeps back up" {
  phs = """
    9.24 9.20 9.16 9.11 9.07 9.03 8.98 8.93 8.88 8.83 8.77
    8.71 8.65 8.58 8.50 8.42 8.31 8.18 8.01 7.75 7.05 3.10 3.30 3.45 3.60
    """

  with_server(() => {
    run = post_readings(10.0, phs)
    expect run.int_at("endpoints.size") == 1
    expect is_between(run, "endpoints.0.volume_ml", 20.0, 20.5)
    expect is_between(run, "endpoints.0.half_ph", 9.22, 9.24)
  })
}

test "phosphoric acid has both its endpoints, though the pH overshoots at the first" {
  phs = """
    2.24 2.30 2.37 2.44 2.52 2.61 2.71 2.84 3.02 3.29 3.98 6.90 6.70 6.55
    6.96 7.13 7.30 7.48 7.69 7.96 8.47 10.47 10.95 11.17 11.32 11.43 11.52
    """

  with_server(() => {
    run = post_readings(0.0, phs)
    expect run.int_at("endpoints.size") == 2
    expect is_between(run, "endpoints.0.volume_ml", 5.0, 5.5)
    expect is_between(run, "endpoints.1.volume_ml", 10.0, 10.5)
    expect is_between(run, "analyte_mmol", 0.5, 0.55)
  })
}

test "a curve that never sinks has the same endpoint with a spike, a dip or neither" {
  at_17_ml = each("5.50 5.58", "8.50 8.38", "2.50 5.58")
  phs =
    "{acetic_phs_before_jump.replace("5.50 5.58", at_17_ml)} 10.72 11.09 11.28 11.41 11.51 11.59"
  with_server(() => {
    run = post_readings(10.0, phs)
    expect run.int_at("endpoints.size") == 1 and run.json_at("endpoints.0.volume_ml") == "20.237490"
  })
}

test "a short spike far from the jump adds no endpoint" {
  at_4_ml = each("1.94 1.98 2.02 2.07", "2.44 1.48 2.02 2.07", "2.44 2.48 2.52 2.57")
  with_server(() => {
    run = post_readings(0.0, hydrochloric_phs.replace("1.94 1.98 2.02 2.07", at_4_ml))
    expect volumes_of(run) == ["10.247626"]
  })
}

test "a large spike between two jumps moves neither endpoint" {
  export = phosphoric_export.replace("6.743", "8.743").replace("6.943", "4.943")
  with_server(() => {
    expect volumes_of(post_run(sign_up("ann"), export)) == ["10.131535", "20.260068"]
  })
}

test "a slow start adds no endpoint" {
  with_server(() => {
    ann = sign_up("ann")
    for phs in [Text(slow_start_phs), upside_down(slow_start_phs)] {
      run = post_run(ann, dosed_export(0.0, phs))
      expect has_endpoints_between(run, [(10.7, 10.8)])
      expect is_between(run, "analyte_mmol", 1.07, 1.08)
    }

    later = post_run(ann, dosed_export(0.0, slow_start_phs.replace_first("3.23", "3.23 3.24 3.22")))
    expect has_endpoints_between(later, [(11.7, 11.8)])
  })
}

test "a slow start is no endpoint, though the run stops before its jump" {
  lagging = """
    3.082 3.135 3.216 3.308 3.402 3.491 3.574 3.649 3.718 3.781
    3.839 3.891 3.940 3.985 4.027 4.067 4.104 4.140 4.173 4.206
    """

  with_server(() => {
    ann = sign_up("ann")
    stopped = slow_start_phs.words().list()[..20].join(" ")
    for export in [dosed_export(0.0, stopped), dosed_export(0.0, lagging, step: 0.25)] {
      run = post_run(ann, export)
      expect run.json_at("endpoints") == "[]" and has_no_amount(run, "too_few_endpoints")
    }
  })
}

test "a sharp jump near the start keeps its endpoint" {
  little_phosphoric =
    "2.74 2.86 3.01 3.24 3.71 6.28 6.89 7.28 7.72 9.04 10.62 10.93 11.11 11.23 11.33"
  with_server(() => {
    ann = sign_up("ann")
    expect volumes_of(post_run(ann, dosed_export(0.0, blank_phs))) == ["1.250000"]
    run = post_run(ann, dosed_export(0.0, little_phosphoric, step: 0.25))
    expect volumes_of(run) == ["1.129297", "2.267732"]
  })
}

test "a slow meter's stairs add no endpoint, and hide none" {
  two_protons = """
    2.24 2.30 2.37 2.44 2.52 2.61 2.71 2.84 3.02 3.29 3.98 6.09 6.51 6.76
    6.96 7.13 7.30 7.48 7.69 7.96 8.47 10.47 10.95 11.17 11.32 11.43 11.52
    """

  with_server(() => {
    ann = sign_up("ann")
    expect volumes_of(post_run(ann, in_stairs(two_protons))) == ["5.450000", "10.450000"]
    for phs in [Text(hydrochloric_phs), upside_down(hydrochloric_phs)] {
      run = post_run(ann, in_stairs(phs))
      expect volumes_of(run) == ["10.450000"] and run.json_at("analyte_mmol") == "1.045000000"
    }
  })
}

test "two stairs of one jump share one endpoint" {
  export = in_stairs(hydrochloric_phs.replace("3.48 10.70", "3.48 7.00 10.70"))
  with_server(() => {
    run = post_run(sign_up("ann"), export, spacing: "0.1")
    expect run.json_at("endpoints")
      == `[{"volume_ml":10.950000,"half_volume_ml":5.475000,"half_ph":2.0575,"titrant_mmol":1.095000000}]`
    expect run.json_at("analyte_mmol") == "1.095000000"
  })
}
