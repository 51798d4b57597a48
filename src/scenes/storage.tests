// Keeping, listing and deleting runs and their files, whatever fails meanwhile.
import tasks
import server/scenarios {
  Reply, TestClient, becomes_true, count_files_containing, count_writes_containing, day, kill,
  power_loss, set_disk_fault, start, stored_rows, write_file,
}
import ../main { with_server }
import ../units { Millimoles }
import ./client { copy_paths, expect_saved, files_per_run, post_run, refuses_field, sign_up }
import ./exports { marked_export, two_jumps_export }

with scenarios

fn expect_missing(client: TestClient, run: Reply) {
  for route in ["", "/original", "/results.csv"] {
    expect client.get("/runs/{run.text_at("id")}{route}").status() == 404
  }
}

type Member = ann | bo

type Action =
  | upload(Member)
  | upload_unsorted(Member)
  | delete(Member, which: u8)
  | crash
  | power_cut

type Actions = List<Action> where it.size <= 12

data ModelRun { owner: Member, reply: Reply, export: Text, is_deleted: Bool = false }

test "a run and its file survive a crash, until the run is deleted" {
  with_server(() => {
    ann = sign_up("ann")
    run = post_run(ann)
    path = "/runs/{run.text_at("id")}"
    kill()
    start([])
    expect ann.get(path).body == run.body
    original = ann.get("{path}/original")
    expect original.body == two_jumps_export
    expect original.header("content-disposition").contains("run.csv")

    expect ann.delete(path).status() == 204
    expect ann.get(path).status() == 404 and ann.get("{path}/original").status() == 404
  })
}

test "a file comes back byte for byte, whatever its encoding and line endings" {
  with_server(() => {
    ann = sign_up("ann")
    var utf16 = List<u8>()
    for unit in "\u{feff}V (µL)\tpH\r\n0\t2\r\n500\t7\r\n".to_utf16() { utf16.put_le16(unit) }
    every_byte = List.filled_by(256, i => u8(i))
    for export in [utf16, concat([every_byte, "\r--\r\nV,pH\r0,2\r1,3\r\n\r\n"])] {
      id = post_run(ann, export).text_at("id")
      expect ann.get("/runs/{id}/original").bytes() == export
    }
  })
}

test "runs are listed in pages, newest first" {
  with_server(() => {
    ann = sign_up("ann")
    for sample in ["a", "b", "c"] { expect post_run(ann, sample: sample).status() == 201 }
    first = ann.get("/runs?limit=2")
    expect first.text_at("runs.0.sample") == "c" and first.text_at("runs.1.sample") == "b"
    second = ann.get("/runs?limit=2&from={first.text_at("next")}")
    expect second.int_at("runs.size") == 1 and second.text_at("runs.0.sample") == "a"
    expect second.json_at("next") == "null"
  })
}

test "a page has 50 runs, unless it's asked for 1 to 200" {
  with_server(() => {
    ann = sign_up("ann")
    for number in 1..=51 { expect post_run(ann, sample: "{number}").status() == 201 }
    page = ann.get("/runs")
    expect page.int_at("runs.size") == 50 and page.json_at("next") != "null"
    expect page.text_at("runs.0.sample") == "51" and page.text_at("runs.49.sample") == "2"

    whole = ann.get("/runs?limit=200")
    expect whole.int_at("runs.size") == 51 and whole.json_at("next") == "null"
    for limit in [0, 201] {
      expect refuses_field(ann.get("/runs?limit={limit}"), "limit")
    }
  })
}

test "a file is erased with its run or its account, and a rejected one is never written" {
  with_server(() => {
    (ann, bo) = (sign_up("ann"), sign_up("bo"))
    expect post_run(ann, "Sample rejected\nV,pH\n1,2\n1,3\n").status() == 422
    expect count_writes_containing("Sample rejected") == 0

    // Bo's file has the same bytes as one of Ann's.
    deleted = post_run(ann, marked_export("deleted"))
    for sample in ["left", "shared"] { expect post_run(ann, marked_export(sample)).status() == 201 }
    kept = post_run(bo, marked_export("shared"))
    for text in ["Sample deleted", "Sample left"] {
      expect count_files_containing(text) == files_per_run
    }

    expect ann.delete("/runs/{deleted.text_at("id")}").status() == 204
    expect becomes_true(5s, () => count_files_containing("Sample deleted") == 0)
    expect count_files_containing("Sample left") == files_per_run

    expect ann.call("DELETE", "/me", `{"password":"ann password"}`).status() == 204
    expect becomes_true(5s, () => count_files_containing("Sample left") == 0)
    expect stored_rows("runs").size == 1
    expect bo.get("/runs/{kept.text_at("id")}/original").body == marked_export("shared")
    expect sign_up("ann").get("/runs").int_at("runs.size") == 0
  })
}

test "an upload that races with its account's deletion leaves nothing behind" {
  with_server(() => {
    ann = sign_up("ann")
    statuses = simulate(only: [], () => tasks.map_index(3, i => {
      (if i == 0 { ann.delete("/me") } else { post_run(ann, marked_export("late")) }).status()
    }))

    expect statuses[0] == 204 and statuses[1..].all(status => status is 201 | 401)
    expect becomes_true(day, () => count_files_containing("Sample late") == 0)
    expect stored_rows("runs").is_empty()
  })
}

test "when two requests delete the same run, only one succeeds" {
  with_server(() => {
    ann = sign_up("ann")
    id = post_run(ann).text_at("id")
    statuses = simulate(only: [], () => tasks.map_index(2, _ => ann.delete("/runs/{id}").status()))
    expect statuses.has(204) and statuses.has(404)
  })
}

test "a full disk refuses an upload and keeps none of it" {
  with_server(() => {
    ann = sign_up("ann")
    set_disk_fault(:full)
    expect post_run(ann, marked_export("late")).status() == 507
    expect count_files_containing("Sample late") == 0
  })
}

test "a deleted run's files are erased, though the power fails right after the reply" {
  with_server(() => {
    ann = sign_up("ann")
    run = post_run(ann, marked_export("deleted"))
    expect ann.delete("/runs/{run.text_at("id")}").status() == 204
    power_loss()
    start([])
    expect becomes_true(5s, () => count_files_containing("Sample deleted") == 0)
  })
}

test "a start erases a copy that no run has, and no other" {
  with_server(() => {
    expect post_run(sign_up("ann"), marked_export("saved")).status() == 201
    kill()
    write_file("data/copies/stray", marked_export("stray"))
    start([])
    expect becomes_true(5s, () => count_files_containing("Sample stray") == 0)
    expect count_files_containing("Sample saved") == files_per_run
  })
}

// Each run of this has a different fault: a crash, a power loss, a full disk or a failed sync.
test "whatever fails, an acknowledged run is kept, and every saved run has its own file" {
  set_time_limit(5m)
  with_server(() => {
    ann = sign_up("ann")
    replies = simulate(() => tasks.map_index(2, i => post_run(ann, marked_export("{i}"), "{i}")))

    saved = ann.get("/runs")
    for reply in replies {
      if reply.end is :status(201) { expect saved.contains(reply.text_at("id")) }
    }

    for i in 0..saved.int_at("runs.size") {
      original = ann.get("/runs/{saved.text_at("runs.{i}.id")}/original")
      expect original.body == marked_export(saved.text_at("runs.{i}.sample"))
    }

    // This leaves out the originals. server/attachments keeps one whose run's sync had failed.
    start([])
    expect copy_paths().size == saved.int_at("runs.size")
  })
}

test "whatever fails, a deletion takes all of its run or none, and nothing of another" {
  set_time_limit(5m)
  with_server(() => {
    ann = sign_up("ann")

    // The two files have the same bytes.
    (doomed, kept) = (post_run(ann), post_run(ann))
    path = "/runs/{doomed.text_at("id")}"
    deletion = simulate(() => ann.delete(path))

    expect_saved(ann, kept, two_jumps_export)
    if deletion.end is :status(204) or ann.get(path).status() == 404 {
      expect_missing(ann, doomed)
      expect becomes_true(1m, () => copy_paths().size == 1)
    } else {
      expect_saved(ann, doomed, two_jumps_export)
    }
  })
}

test "the server agrees with a plain list of runs" (actions: Actions) {
  set_time_limit(5m)
  with_server(() => {
    clients = [sign_up("ann"), sign_up("bo")]
    var model = List<ModelRun>()
    for step, action in [Action.upload(:ann), :upload(:bo)] + actions {
      match action {
        :upload(owner) => {
          export = marked_export("{step}")
          reply = post_run(clients[Int(owner)], export, "{step}", concentration: "{step + 1}")
          expect reply.status() == 201
          expect Millimoles.read(reply.json_at("analyte_mmol"))
            == Millimoles.units(4_500_000_000 * (step + 1))
          model.push(ModelRun { owner, reply, export })
        }
        :upload_unsorted(member) => {
          expect post_run(clients[Int(member)], "{two_jumps_export}\n14.5,11.35").status() == 422
        }
        :delete(member, which) => {
          edit run = model[Int(which) % model.size]
          is_theirs = run.owner == member and not run.is_deleted
          reply = clients[Int(member)].delete("/runs/{run.reply.text_at("id")}")
          expect reply.status() == if is_theirs { 204 } else { 404 }
          if is_theirs { run.is_deleted = true }
        }
        :crash | :power_cut => {
          if action is :crash { kill() } else { power_loss() }
          start([])
        }
      }
    }

    for member in Member.all {
      client = clients[Int(member)]
      var newest_first = List<Text>()
      for run in model {
        if run.owner == member and not run.is_deleted {
          expect_saved(client, run.reply, run.export)
          newest_first.insert(0, run.reply.body)
        } else {
          expect_missing(client, run.reply)
        }
      }

      expect client.get("/runs").json_at("runs") == "[{newest_first.join(",")}]"
    }
  })
}
