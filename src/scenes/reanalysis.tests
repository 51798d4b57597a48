// Analyzing a stored run again.
import multipart
import tasks
import time
import server/scenarios {
  Reply, anonymous, becomes_true, count_files_containing, day, remove_file, start, stored_rows,
  wait, write_file,
}
import ../main { with_server }
import ./client {
  copy_paths, expect_saved, fields_in, files_per_run, post_form, post_run, reanalyze, refuses_field,
  results_of, sign_up, volumes_of,
}
import ./exports {
  acetic_export, acetic_method, marked_export, phosphoric_export, phosphoric_method,
  two_jumps_export,
}

with scenarios

// Each field, with some values to send for it.
const choices: List<(Text, List<Text>)> = [
  ("sample", ["cola", "0"]),
  ("concentration", ["0.2", "1e-3", "0"]),
  ("spacing", ["1", "15"]),
  ("expected", ["1", "2", "3"]),
  ("endpoint", ["1", "2", "last"]),
  ("ratio", ["2", "0.333333"]),
  ("blank", ["0.05", "12"]),
  ("sample_volume", ["25", "0"]),
  ("molar_mass", ["97.994", "1"]),
  ("sample_mass", ["0.1168"]),
  ("decimals", ["1", "3", "7"]),
]

data Change { field: u8, value: u8 }
type Changes = List<Change> where it.size <= 4
type Rounds = List<Changes> where it.size <= 6

fn form_text(form: Map<Text, Text>) -> Text {
  form.map((name, value) => "{name}={value}").join(" ")
}

// A reply, without what tells one run from another.
fn outcome_of(reply: Reply) -> Text {
  if reply.status() != 201 { return "{reply.status()} {reply.body}" }
  var body = copy reply.body
  for name in ["id", "uploaded", "reanalysis_of"] {
    body = body.replace("\"{name}\":{reply.json_at(name)}", "")
  }

  body
}

test "analyzing again makes a new run, which keeps the fields that are left out" {
  with_server(() => {
    ann = sign_up("ann")
    first = post_run(ann, acetic_export, "vinegar", method: acetic_method)
    expect first.json_at("reanalysis_of") == "null"

    again = reanalyze(ann, first, "ratio=2 sample_mass= sample_volume=")
    expect again.status() == 201 and again.text_at("id") != first.text_at("id")
    expect again.text_at("reanalysis_of") == first.text_at("id")
    expect again.text_at("sample") == "vinegar" and again.text_at("file_name") == "run.csv"
    expect again.json_at("method.blank") == "0.050000"
    expect again.json_at("method.molar_mass") == "60.052000"
    expect results_of(again) == "1.009374500 null 60.614957 null null"
    expect_saved(ann, first, acetic_export)

    expect ann.delete("/runs/{first.text_at("id")}").status() == 204
    wait(day)  // By now, the deleted run's file is erased.
    start([])
    expect_saved(ann, again, acetic_export)
  })
}

test "a run that's made by analyzing again has the time of that" {
  with_server(() => {
    ann = sign_up("ann")
    first = post_run(ann)
    wait(5s)
    asked = Clock.now()
    again = reanalyze(ann, first)
    expect time.parse(first.text_at("uploaded")) is some(earlier) and earlier <= asked - 5s
    expect time.parse(again.text_at("uploaded")) is some(later) and asked <= later <= Clock.now()
  })
}

test "analyzing again keeps or clears the decimals, and rounds from the volume that was found" {
  with_server(() => {
    ann = sign_up("ann")
    first = post_run(ann, acetic_export, method: "decimals=2 {acetic_method}")
    start([])

    halved = reanalyze(ann, first, "ratio=2")
    expect volumes_of(halved) == ["20.240000"]
    expect results_of(halved) == "1.009500000 0.040380000 60.622494 50.5187 null"

    cleared = reanalyze(ann, first, "decimals=")
    expect volumes_of(cleared) == ["20.237490"]
    expect results_of(cleared) == "2.018749000 0.080749960 121.229915 101.0249 null"
    expect_saved(ann, first, acetic_export)
  })
}

test "a new run has its own file, and deleting it leaves the old run whole" {
  with_server(() => {
    ann = sign_up("ann")
    first = post_run(ann, marked_export("twice"))
    second = reanalyze(ann, first)
    third = reanalyze(ann, second)
    expect third.text_at("reanalysis_of") == second.text_at("id")
    expect count_files_containing("Sample twice") == 3 * files_per_run

    expect ann.delete("/runs/{second.text_at("id")}").status() == 204
    expect becomes_true(day, () => count_files_containing("Sample twice") == 2 * files_per_run)
    for run in [first, third] { expect_saved(ann, run, marked_export("twice")) }
    expect reanalyze(ann, second).status() == 404
  })
}

test "analyzing again is refused a wrong field or a file, and nothing is stored" {
  with_server(() => {
    ann = sign_up("ann")
    run = post_run(ann, phosphoric_export, method: phosphoric_method)
    for name in ["molar_mass", "spacing", "concentration", "sample", "file", "ratoi"] {
      expect refuses_field(reanalyze(ann, run, "{name}="), name)
    }

    for wrong in ["0", "7", "2.0", "two"] {
      expect refuses_field(reanalyze(ann, run, "decimals={wrong}"), "decimals")
    }

    path = "/runs/{run.text_at("id")}/reanalyze"
    for export in [two_jumps_export, two_jumps_export.repeat(1_000)] {
      expect refuses_field(
        post_form(ann, [:file("file", "b.csv", "text/csv", export)], path),
        "file",
      )
    }

    expect ann.get("/runs").json_at("runs") == "[{run.body}]"
  })
}

test "a run whose copy is lost or damaged has to be uploaded again, and nothing is stored" {
  is_lost = each(true, false)
  with_server(() => {
    ann = sign_up("ann")
    run = post_run(ann)
    path = copy_paths()[0]
    if is_lost {
      remove_file(path)
    } else {
      write_file(path, two_jumps_export.replace("6.0", "2.5"))
    }

    // That comes before any field that's wrong.
    for changes in ["ratio=2", "ratio=0"] {
      again = reanalyze(ann, run, changes)
      expect again.status() == 409 and again.text_at("error") == "upload_again"
    }

    expect reanalyze(sign_up("bo"), run).status() == 404
    expect stored_rows("runs").size == 1
    expect_saved(ann, run, two_jumps_export)
    expect ann.delete("/runs/{run.text_at("id")}").status() == 204
  })
}

test "nobody else can analyze a run again, whatever they send" {
  with_server(() => {
    (ann, bo) = (sign_up("ann"), sign_up("bo"))
    run = post_run(ann, phosphoric_export, method: phosphoric_method)
    for changes in ["ratio=1", "ratio=0"] { expect reanalyze(bo, run, changes).status() == 404 }
    expect bo.post("/runs/{run.text_at("id")}/reanalyze", `{}`).status() == 404
    expect reanalyze(anonymous(), run, "ratio=1").status() == 401
    expect stored_rows("runs").size == 1
  })
}

test "analyzing again answers as an upload of the resulting fields does" (rounds: Rounds) {
  set_time_limit(5m)
  with_server(() => {
    ann = sign_up("ann")
    file: List<multipart.Part> = [:file("file", "cola.csv", "text/csv", phosphoric_export)]
    var kept = Map<Text, Text>()
    for (name, values) in choices { kept[name] = values[0] }
    var run = post_form(ann, file + fields_in(form_text(kept)))
    for changes in rounds {
      var sent = Map<Text, Text>(), resulting = copy kept
      for change in changes {
        (name, values) = choices[Int(change.field) % choices.size]
        sent[name] = values.get(Int(change.value) % (values.size + 1)) else ""
      }

      for name, value in sent { resulting[name] = value }
      resulting.retain((_, value) => not value.is_empty())
      again = reanalyze(ann, run, form_text(sent))
      expect outcome_of(again) == outcome_of(post_form(ann, file + fields_in(form_text(resulting))))
      expect_saved(ann, run, phosphoric_export)
      if again.status() == 201 {
        run = again
        kept = resulting
      }
    }
  })
}

test "analyzing a run while it's deleted gives a whole new run or 404" {
  with_server(() => {
    ann = sign_up("ann")
    run = post_run(ann)
    replies = simulate(only: [], () => tasks.map_index(3, i => {
      if i == 0 {
        ann.delete("/runs/{run.text_at("id")}")
      } else {
        reanalyze(ann, run, "ratio={i}")
      }
    }))

    expect replies[0].status() == 204
    wait(day)
    for reply in replies[1..] {
      if reply.status() != 404 { expect_saved(ann, reply, two_jumps_export) }
    }

    expect stored_rows("runs").size == replies.count(reply => reply.status() == 201)
  })
}

test "whatever fails, analyzing again leaves the old run whole, and saves a whole new one or none" {
  set_time_limit(5m)
  with_server(() => {
    ann = sign_up("ann")
    run = post_run(ann)
    again = simulate(() => reanalyze(ann, run, "endpoint=last"))

    expect_saved(ann, run, two_jumps_export)
    saved = ann.get("/runs")
    if again.end is :status(201) { expect saved.json_at("runs.0") == again.body }
    expect again.end is not :status(400 | 404 | 409 | 422)
    if saved.int_at("runs.size") > 1 {
      expect saved.json_at("runs.0.analyte_mmol") == "1.050000000"
      expect ann.get("/runs/{saved.text_at("runs.0.id")}/original").body == two_jumps_export
      expect post_form(ann, [], "/runs/{saved.text_at("runs.0.id")}/reanalyze").status() == 201
    }
  })
}
