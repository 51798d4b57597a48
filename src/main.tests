// These tests run the real server on a simulated network, disk and clock.
import multipart
import tasks
import time
import server/access_test { Customer }
import server/request_search
import server/scenarios {
  Reply, TestClient, anonymous, as_user, becomes_true, count_files_containing,
  count_writes_containing, day, kill, power_loss, remove_file, set_disk_fault, start, stored_rows,
  wait, write_file,
}
import server/two_worlds
import ./scenes/client {
  copy_paths, expect_saved, fields_in, files_per_run, post_form, post_run, reanalyze, refuses_field,
  results_of, sign_up, volumes_of,
}
import ./scenes/exports {
  acetic_export, acetic_method, marked_export, phosphoric_export, phosphoric_method,
  two_jumps_export,
}
import ./units { Millimoles }

with scenarios

pub fn with_server(scenario: fn()) { scenarios.run(main, scenario) }

fn log_in(name: Str) -> TestClient {
  as_user(name)
    .with_login(anonymous().post("/login", "name={name}&password={name}+password", :form))
}

test "analyzing again makes a new run, which keeps the fields that are left out" {
  with_server(() => {
    ann = sign_up("ann")
    first = post_run(ann, acetic_export, "vinegar", method: acetic_method)
    expect first.json_at("reanalysis_of") == "null"

    again = reanalyze(ann, first, "ratio=2 sample_mass= sample_volume=")
    expect again.status() == 201 and again.text_at("id") != first.text_at("id")
    expect again.text_at("reanalysis_of") == first.text_at("id")
    expect again.text_at("sample") == "vinegar" and again.text_at("file_name") == "run.csv"
    expect again.json_at("method.blank") == "0.050000"
    expect again.json_at("method.molar_mass") == "60.052000"
    expect results_of(again) == "1.009374500 null 60.614957 null null"
    expect_saved(ann, first, acetic_export)

    expect ann.delete("/runs/{first.text_at("id")}").status() == 204
    wait(day)  // By now, the deleted run's file is erased.
    start([])
    expect_saved(ann, again, acetic_export)
  })
}

test "a run that's made by analyzing again has the time of that" {
  with_server(() => {
    ann = sign_up("ann")
    first = post_run(ann)
    wait(5s)
    asked = Clock.now()
    again = reanalyze(ann, first)
    expect time.parse(first.text_at("uploaded")) is some(earlier) and earlier <= asked - 5s
    expect time.parse(again.text_at("uploaded")) is some(later) and asked <= later <= Clock.now()
  })
}

test "analyzing again keeps or clears the decimals, and rounds from the volume that was found" {
  with_server(() => {
    ann = sign_up("ann")
    first = post_run(ann, acetic_export, method: "decimals=2 {acetic_method}")
    start([])

    halved = reanalyze(ann, first, "ratio=2")
    expect volumes_of(halved) == ["20.240000"]
    expect results_of(halved) == "1.009500000 0.040380000 60.622494 50.5187 null"

    cleared = reanalyze(ann, first, "decimals=")
    expect volumes_of(cleared) == ["20.237490"]
    expect results_of(cleared) == "2.018749000 0.080749960 121.229915 101.0249 null"
    expect_saved(ann, first, acetic_export)
  })
}

test "a new run has its own file, and deleting it leaves the old run whole" {
  with_server(() => {
    ann = sign_up("ann")
    first = post_run(ann, marked_export("twice"))
    second = reanalyze(ann, first)
    third = reanalyze(ann, second)
    expect third.text_at("reanalysis_of") == second.text_at("id")
    expect count_files_containing("Sample twice") == 3 * files_per_run

    expect ann.delete("/runs/{second.text_at("id")}").status() == 204
    expect becomes_true(day, () => count_files_containing("Sample twice") == 2 * files_per_run)
    for run in [first, third] { expect_saved(ann, run, marked_export("twice")) }
    expect reanalyze(ann, second).status() == 404
  })
}

test "analyzing again is refused a wrong field or a file, and nothing is stored" {
  with_server(() => {
    ann = sign_up("ann")
    run = post_run(ann, phosphoric_export, method: phosphoric_method)
    for name in ["molar_mass", "spacing", "concentration", "sample", "file", "ratoi"] {
      expect refuses_field(reanalyze(ann, run, "{name}="), name)
    }

    for wrong in ["0", "7", "2.0", "two"] {
      expect refuses_field(reanalyze(ann, run, "decimals={wrong}"), "decimals")
    }

    path = "/runs/{run.text_at("id")}/reanalyze"
    for export in [two_jumps_export, two_jumps_export.repeat(1_000)] {
      expect refuses_field(
        post_form(ann, [:file("file", "b.csv", "text/csv", export)], path),
        "file",
      )
    }

    expect ann.get("/runs").json_at("runs") == "[{run.body}]"
  })
}

test "a run whose copy is lost or damaged has to be uploaded again, and nothing is stored" {
  is_lost = each(true, false)
  with_server(() => {
    ann = sign_up("ann")
    run = post_run(ann)
    path = copy_paths()[0]
    if is_lost {
      remove_file(path)
    } else {
      write_file(path, two_jumps_export.replace("6.0", "2.5"))
    }

    // That comes before any field that's wrong.
    for changes in ["ratio=2", "ratio=0"] {
      again = reanalyze(ann, run, changes)
      expect again.status() == 409 and again.text_at("error") == "upload_again"
    }

    expect reanalyze(sign_up("bo"), run).status() == 404
    expect stored_rows("runs").size == 1
    expect_saved(ann, run, two_jumps_export)
    expect ann.delete("/runs/{run.text_at("id")}").status() == 204
  })
}

test "nobody else can analyze a run again, whatever they send" {
  with_server(() => {
    (ann, bo) = (sign_up("ann"), sign_up("bo"))
    run = post_run(ann, phosphoric_export, method: phosphoric_method)
    for changes in ["ratio=1", "ratio=0"] { expect reanalyze(bo, run, changes).status() == 404 }
    expect bo.post("/runs/{run.text_at("id")}/reanalyze", `{}`).status() == 404
    expect reanalyze(anonymous(), run, "ratio=1").status() == 401
    expect stored_rows("runs").size == 1
  })
}

// Each field, with some values to send for it.
const choices: List<(Text, List<Text>)> = [
  ("sample", ["cola", "0"]),
  ("concentration", ["0.2", "1e-3", "0"]),
  ("spacing", ["1", "15"]),
  ("expected", ["1", "2", "3"]),
  ("endpoint", ["1", "2", "last"]),
  ("ratio", ["2", "0.333333"]),
  ("blank", ["0.05", "12"]),
  ("sample_volume", ["25", "0"]),
  ("molar_mass", ["97.994", "1"]),
  ("sample_mass", ["0.1168"]),
  ("decimals", ["1", "3", "7"]),
]

data Change { field: u8, value: u8 }
type Changes = List<Change> where it.size <= 4
type Rounds = List<Changes> where it.size <= 6

fn form_text(form: Map<Text, Text>) -> Text {
  form.map((name, value) => "{name}={value}").join(" ")
}

// A reply, without what tells one run from another.
fn outcome_of(reply: Reply) -> Text {
  if reply.status() != 201 { return "{reply.status()} {reply.body}" }
  var body = copy reply.body
  for name in ["id", "uploaded", "reanalysis_of"] {
    body = body.replace("\"{name}\":{reply.json_at(name)}", "")
  }

  body
}

test "analyzing again answers as an upload of the resulting fields does" (rounds: Rounds) {
  set_time_limit(5m)
  with_server(() => {
    ann = sign_up("ann")
    file: List<multipart.Part> = [:file("file", "cola.csv", "text/csv", phosphoric_export)]
    var kept = Map<Text, Text>()
    for (name, values) in choices { kept[name] = values[0] }
    var run = post_form(ann, file + fields_in(form_text(kept)))
    for changes in rounds {
      var sent = Map<Text, Text>(), resulting = copy kept
      for change in changes {
        (name, values) = choices[Int(change.field) % choices.size]
        sent[name] = values.get(Int(change.value) % (values.size + 1)) else ""
      }

      for name, value in sent { resulting[name] = value }
      resulting.retain((_, value) => not value.is_empty())
      again = reanalyze(ann, run, form_text(sent))
      expect outcome_of(again) == outcome_of(post_form(ann, file + fields_in(form_text(resulting))))
      expect_saved(ann, run, phosphoric_export)
      if again.status() == 201 {
        run = again
        kept = resulting
      }
    }
  })
}

test "analyzing a run while it's deleted gives a whole new run or 404" {
  with_server(() => {
    ann = sign_up("ann")
    run = post_run(ann)
    replies = simulate(only: [], () => tasks.map_index(3, i => {
      if i == 0 {
        ann.delete("/runs/{run.text_at("id")}")
      } else {
        reanalyze(ann, run, "ratio={i}")
      }
    }))

    expect replies[0].status() == 204
    wait(day)
    for reply in replies[1..] {
      if reply.status() != 404 { expect_saved(ann, reply, two_jumps_export) }
    }

    expect stored_rows("runs").size == replies.count(reply => reply.status() == 201)
  })
}

test "whatever fails, analyzing again leaves the old run whole, and saves a whole new one or none" {
  set_time_limit(5m)
  with_server(() => {
    ann = sign_up("ann")
    run = post_run(ann)
    again = simulate(() => reanalyze(ann, run, "endpoint=last"))

    expect_saved(ann, run, two_jumps_export)
    saved = ann.get("/runs")
    if again.end is :status(201) { expect saved.json_at("runs.0") == again.body }
    expect again.end is not :status(400 | 404 | 409 | 422)
    if saved.int_at("runs.size") > 1 {
      expect saved.json_at("runs.0.analyte_mmol") == "1.050000000"
      expect ann.get("/runs/{saved.text_at("runs.0.id")}/original").body == two_jumps_export
      expect post_form(ann, [], "/runs/{saved.text_at("runs.0.id")}/reanalyze").status() == 201
    }
  })
}

test "a run and its file survive a crash, until the run is deleted" {
  with_server(() => {
    ann = sign_up("ann")
    run = post_run(ann)
    path = "/runs/{run.text_at("id")}"
    kill()
    start([])
    expect ann.get(path).body == run.body
    original = ann.get("{path}/original")
    expect original.body == two_jumps_export
    expect original.header("content-disposition").contains("run.csv")

    expect ann.delete(path).status() == 204
    expect ann.get(path).status() == 404 and ann.get("{path}/original").status() == 404
  })
}

test "a file comes back byte for byte, whatever its encoding and line endings" {
  with_server(() => {
    ann = sign_up("ann")
    var utf16 = List<u8>()
    for unit in "\u{feff}V (µL)\tpH\r\n0\t2\r\n500\t7\r\n".to_utf16() { utf16.put_le16(unit) }
    every_byte = List.filled_by(256, i => u8(i))
    for export in [utf16, concat([every_byte, "\r--\r\nV,pH\r0,2\r1,3\r\n\r\n"])] {
      id = post_run(ann, export).text_at("id")
      expect ann.get("/runs/{id}/original").bytes() == export
    }
  })
}

test "a file is erased with its run or its account, and a rejected one is never written" {
  with_server(() => {
    (ann, bo) = (sign_up("ann"), sign_up("bo"))
    expect post_run(ann, "Sample rejected\nV,pH\n1,2\n1,3\n").status() == 422
    expect count_writes_containing("Sample rejected") == 0

    // Bo's file has the same bytes as one of Ann's.
    deleted = post_run(ann, marked_export("deleted"))
    for sample in ["left", "shared"] { expect post_run(ann, marked_export(sample)).status() == 201 }
    kept = post_run(bo, marked_export("shared"))
    for text in ["Sample deleted", "Sample left"] {
      expect count_files_containing(text) == files_per_run
    }

    expect ann.delete("/runs/{deleted.text_at("id")}").status() == 204
    expect becomes_true(5s, () => count_files_containing("Sample deleted") == 0)
    expect count_files_containing("Sample left") == files_per_run

    expect ann.call("DELETE", "/me", `{"password":"ann password"}`).status() == 204
    expect becomes_true(5s, () => count_files_containing("Sample left") == 0)
    expect stored_rows("runs").size == 1
    expect bo.get("/runs/{kept.text_at("id")}/original").body == marked_export("shared")
    expect sign_up("ann").get("/runs").int_at("runs.size") == 0
  })
}

test "an upload that races with its account's deletion leaves nothing behind" {
  with_server(() => {
    ann = sign_up("ann")
    statuses = simulate(only: [], () => tasks.map_index(3, i => {
      (if i == 0 { ann.delete("/me") } else { post_run(ann, marked_export("late")) }).status()
    }))

    expect statuses[0] == 204 and statuses[1..].all(status => status is 201 | 401)
    expect becomes_true(day, () => count_files_containing("Sample late") == 0)
    expect stored_rows("runs").is_empty()
  })
}

test "a full disk refuses an upload and keeps none of it" {
  with_server(() => {
    ann = sign_up("ann")
    set_disk_fault(:full)
    expect post_run(ann, marked_export("late")).status() == 507
    expect count_files_containing("Sample late") == 0
  })
}

test "a deleted run's files are erased, though the power fails right after the reply" {
  with_server(() => {
    ann = sign_up("ann")
    run = post_run(ann, marked_export("deleted"))
    expect ann.delete("/runs/{run.text_at("id")}").status() == 204
    power_loss()
    start([])
    expect becomes_true(5s, () => count_files_containing("Sample deleted") == 0)
  })
}

test "a start erases a copy that no run has, and no other" {
  with_server(() => {
    expect post_run(sign_up("ann"), marked_export("saved")).status() == 201
    kill()
    write_file("data/copies/stray", marked_export("stray"))
    start([])
    expect becomes_true(5s, () => count_files_containing("Sample stray") == 0)
    expect count_files_containing("Sample saved") == files_per_run
  })
}

test "runs are listed in pages, newest first" {
  with_server(() => {
    ann = sign_up("ann")
    for sample in ["a", "b", "c"] { expect post_run(ann, sample: sample).status() == 201 }
    first = ann.get("/runs?limit=2")
    expect first.text_at("runs.0.sample") == "c" and first.text_at("runs.1.sample") == "b"
    second = ann.get("/runs?limit=2&from={first.text_at("next")}")
    expect second.int_at("runs.size") == 1 and second.text_at("runs.0.sample") == "a"
    expect second.json_at("next") == "null"
  })
}

test "a page has 50 runs, unless it's asked for 1 to 200" {
  with_server(() => {
    ann = sign_up("ann")
    for number in 1..=51 { expect post_run(ann, sample: "{number}").status() == 201 }
    page = ann.get("/runs")
    expect page.int_at("runs.size") == 50 and page.json_at("next") != "null"
    expect page.text_at("runs.0.sample") == "51" and page.text_at("runs.49.sample") == "2"

    whole = ann.get("/runs?limit=200")
    expect whole.int_at("runs.size") == 51 and whole.json_at("next") == "null"
    for limit in [0, 201] {
      expect refuses_field(ann.get("/runs?limit={limit}"), "limit")
    }
  })
}

test "when two requests delete the same run, only one succeeds" {
  with_server(() => {
    ann = sign_up("ann")
    id = post_run(ann).text_at("id")
    statuses = simulate(only: [], () => tasks.map_index(2, _ => ann.delete("/runs/{id}").status()))
    expect statuses.has(204) and statuses.has(404)
  })
}

// Each run of this has a different fault: a crash, a power loss, a full disk or a failed sync.
test "whatever fails, an acknowledged run is kept, and every saved run has its own file" {
  set_time_limit(5m)
  with_server(() => {
    ann = sign_up("ann")
    replies = simulate(() => tasks.map_index(2, i => post_run(ann, marked_export("{i}"), "{i}")))

    saved = ann.get("/runs")
    for reply in replies {
      if reply.end is :status(201) { expect saved.contains(reply.text_at("id")) }
    }

    for i in 0..saved.int_at("runs.size") {
      original = ann.get("/runs/{saved.text_at("runs.{i}.id")}/original")
      expect original.body == marked_export(saved.text_at("runs.{i}.sample"))
    }

    // This leaves out the originals. server/attachments keeps one whose run's sync had failed.
    start([])
    expect copy_paths().size == saved.int_at("runs.size")
  })
}

test "whatever fails, a deletion takes all of its run or none, and nothing of another" {
  set_time_limit(5m)
  with_server(() => {
    ann = sign_up("ann")

    // The two files have the same bytes.
    (doomed, kept) = (post_run(ann), post_run(ann))
    path = "/runs/{doomed.text_at("id")}"
    deletion = simulate(() => ann.delete(path))

    expect_saved(ann, kept, two_jumps_export)
    if deletion.end is :status(204) or ann.get(path).status() == 404 {
      expect_missing(ann, doomed)
      expect becomes_true(1m, () => copy_paths().size == 1)
    } else {
      expect_saved(ann, doomed, two_jumps_export)
    }
  })
}

fn expect_missing(client: TestClient, run: Reply) {
  for route in ["", "/original", "/results.csv"] {
    expect client.get("/runs/{run.text_at("id")}{route}").status() == 404
  }
}

type Member = ann | bo

type Action =
  | upload(Member)
  | upload_unsorted(Member)
  | delete(Member, which: u8)
  | crash
  | power_cut

type Actions = List<Action> where it.size <= 12
data ModelRun { owner: Member, reply: Reply, export: Text, is_deleted: Bool = false }

test "the server agrees with a plain list of runs" (actions: Actions) {
  set_time_limit(5m)
  with_server(() => {
    clients = [sign_up("ann"), sign_up("bo")]
    var model = List<ModelRun>()
    for step, action in [Action.upload(:ann), :upload(:bo)] + actions {
      match action {
        :upload(owner) => {
          export = marked_export("{step}")
          reply = post_run(clients[Int(owner)], export, "{step}", concentration: "{step + 1}")
          expect reply.status() == 201
          expect Millimoles.read(reply.json_at("analyte_mmol"))
            == Millimoles.units(4_500_000_000 * (step + 1))
          model.push(ModelRun { owner, reply, export })
        }
        :upload_unsorted(member) => {
          expect post_run(clients[Int(member)], "{two_jumps_export}\n14.5,11.35").status() == 422
        }
        :delete(member, which) => {
          edit run = model[Int(which) % model.size]
          is_theirs = run.owner == member and not run.is_deleted
          reply = clients[Int(member)].delete("/runs/{run.reply.text_at("id")}")
          expect reply.status() == if is_theirs { 204 } else { 404 }
          if is_theirs { run.is_deleted = true }
        }
        :crash | :power_cut => {
          if action is :crash { kill() } else { power_loss() }
          start([])
        }
      }
    }

    for member in Member.all {
      client = clients[Int(member)]
      var newest_first = List<Text>()
      for run in model {
        if run.owner == member and not run.is_deleted {
          expect_saved(client, run.reply, run.export)
          newest_first.insert(0, run.reply.body)
        } else {
          expect_missing(client, run.reply)
        }
      }

      expect client.get("/runs").json_at("runs") == "[{newest_first.join(",")}]"
    }
  })
}

// The access test and the search find each route by themselves, but can't make up an upload.
fn set_up_customer(name: Str) -> Customer {
  (owner, spare) = (sign_up(name), log_in(name))
  expect reanalyze(owner, post_run(owner, marked_export(name), name), "ratio=2").status() == 201
  Customer { people: [owner], leavers: [(spare, spare.new_request("POST", "/logout", ""))] }
}

test "each route keeps members apart" {
  set_time_limit(5m)
  access_test.run(with_server, set_up_customer)
}

// This fails if a generated request breaks a rule in state.stet, causes a panic or gets a 500.
test "no sequence of requests breaks a rule" (seed: request_search.Seed) {
  request_search.run(with_server, seed, set_up_customer)
}

// Ann uploads in only one of two worlds, and Bo and a guest have to be sent the same in both.
test "nobody else can tell that Ann has a run" {
  two_worlds.run(with_server, worlds => {
    (ann, bo) = (set_up_customer("ann").people[0], set_up_customer("bo").people[0])
    _ = worlds.secretly(owner: ann, outsiders: [bo, anonymous()], () => post_run(ann))

    // The test can't make up an upload, and the id of Bo's next run mustn't count Ann's.
    expect post_run(bo).status() == 201
  })
}

test "an old session needs the password to delete the account" {
  with_server(() => {
    ann = sign_up("ann")
    wait(day)
    expect ann.delete("/me").status() == 403
    expect ann.call("DELETE", "/me", `{"password":"ann password"}`).status() == 204
  })
}
