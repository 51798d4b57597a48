// The routes for each member's titration runs.
import json { Json }
import multipart
import server/attachments
import server/http { Created, Reply, Request, Response, SignedIn }
import server/private_rows { Private }
import server/rules
import server/saved_state { Tx }
import server/sheets
import server/verbs { Verbs }
import ./access { Viewer }
import ./analysis { Analysis }
import ./copies
import ./report { RunView, view }
import ./sheet
import ./state { database, Run, State }
import ./upload

const max_form_bytes = 4 << 20

pub fn add_routes(edit router: http.Router<Text>) {
  router.with(http.Options { max_body: max_form_bytes }, group => {
    group.write("POST /runs", create)
    group.write("POST /runs/:id/reanalyze", reanalyze)
  })

  router.read("GET /runs", list)
  router.read("GET /runs/:id", show)
  router.read("GET /runs/:id/results.csv", download_sheet)
  router.stream("GET /runs/:id/original", download_original)
  router.write("DELETE /runs/:id", delete)
}

fn create(caller: SignedIn<Text>, request: Request, form: multipart.Form) -> Response {
  claim before analyze(_, _, sent, source) { sent == upload.read(form) and source is none }

  analyze(caller, request, upload.read(form), none)
}

// The new run gets its own copy of the file, so that it counts toward the quota as an upload does.
fn reanalyze(
  caller: SignedIn<Text>,
  request: Request,
  id: Str,
  body: http.Later<multipart.Form>,
) -> Response {
  // It's the caller's own run that's analyzed, with the bytes that were read from its copy.
  claim before analyze(_, _, sent, source) {
    source == id
      and last own_run(_, _, id) returned stored
      and last copies.read(stored) returned bytes
      and last upload.read(_, upload.of_run(stored, bytes)) returned changed
      and sent == changed
  }

  run = own_run(caller, request, id)
  form = body.read()
  content = copies.read(run) catch failure {
    _ = own_run(caller, request, id)  // If the run has just been deleted, this gives the 404.
    fail failure
  }

  analyze(caller, request, upload.read(form, upload.of_run(run, content)), id)
}

fn analyze(
  caller: SignedIn<Text>,
  request: Request,
  sent: upload.Upload,
  reanalysis_of: Text?,
) -> Response {
  // Only this upload is saved, and only with the results that were accepted for it.
  claim before save(_, saved, results, source) {
    saved == sent and saved.examine() == :accepted(results) and source == reanalysis_of
  }

  match request.compute(() => sent.examine()) {
    :accepted(analysis) => save(caller, sent, analysis, reanalysis_of)
    :rejected(rejection) => http.json(422, json.encode(rejection))
  }
}

fn save(
  caller: SignedIn<Text>,
  sent: upload.Upload,
  analysis: Analysis,
  reanalysis_of: Text?,
) -> Response {
  claim before attachments.create_many(_, owner, _, contents, _, _) {
    owner == caller.id and contents.size == 1 and contents[0] == sent.content
  }

  claim before copies.keep(copied, _) { copied == sent.content }

  claim before add_run(_, _, added, _, _, results, source) {
    added == sent and results == analysis and source == reanalysis_of
  }

  copies.keep(
    sent.content,
    copy_name => attachments.create_many(
      rules.caller(caller),
      caller.id,
      database.upload_folder(),
      [sent.content],
      database,
      (state, tx, files) => {
        shown = add_run(edit state, edit tx, sent, files[0], copy_name, analysis, reanalysis_of)
        Created(shown).respond()
      },
    ),
  )
}

fn add_run(
  edit state: State,
  edit tx: Tx,
  sent: upload.Upload,
  file: attachments.File,
  copy_name: Str,
  analysis: Analysis,
  reanalysis_of: Text?,
) -> RunView {
  // The reply shows the run that's stored, and no other row changes.
  spec expected = Run {
    sample: sent.sample,
    uploaded: old tx.now,
    file_name: sent.file_name,
    file,
    analysis,
    reanalysis_of,
    copy_name,
  }

  claim if succeeds {
    key = (tx.user_id, result.id)
    state.runs.row(key) == Private(tx.user_id, expected)
      and state.runs.differs_only_at(old state.runs, key)
      and result.shows(result.id, expected)
  }

  id = tx.new_id()
  run = Run {
    sample: sent.sample,
    uploaded: tx.now,
    file_name: sent.file_name,
    file,
    analysis,
    reanalysis_of,
    copy_name,
  }

  state.runs.insert(access.writer_for(tx).key(id), Private(tx.user_id, run))
  view(id, run)
}

type PageSize = Int where 1 <= it <= 200
data Wanted is http.Query { from: Text = "", limit: PageSize = 50 }

data RunPage { runs: List<RunView>, next: Text? }
RunPage is Json { writes_null = true }

fn list(caller: SignedIn<Text>, request: Request, wanted: Wanted) -> RunPage {
  database.read(request, state => page_of(state, access.viewer_for(caller), wanted))
}

// Ids sort by when they were made, so the newest run comes first.
fn page_of(state: State, viewer: Viewer, wanted: Wanted) -> RunPage {
  claim every shown in result.runs {
    viewer.own_run(state, shown.id) is some(run) and shown.shows(shown.id, run)
  }

  rows = state.runs.all().under(viewer.owner()).reversed()
  page = rows.page(wanted.from, wanted.limit, ((_, id), stored) => {
    view(id, try access.read_run(viewer, stored))
  })

  RunPage { runs: page.items, next: page.next }
}

fn own_run(caller: SignedIn<Text>, request: Request, id: Str) -> Run {
  claim before access.run(_, viewer, wanted) { viewer.owner() == caller.id and wanted == id }

  database.read(request, state => access.run(state, access.viewer_for(caller), id))
}

fn show(caller: SignedIn<Text>, request: Request, id: Str) -> RunView {
  claim if succeeds {
    last own_run(_, _, id) returned run and result.shows(id, run)
  }

  view(id, own_run(caller, request, id))
}

fn download_sheet(caller: SignedIn<Text>, request: Request, id: Str) -> Response {
  sheets.download("titration-{id}.csv", sheet.of_run(show(caller, request, id)))
}

fn download_original(caller: SignedIn<Text>, edit out: http.Stream, request: Request, id: Str) {
  claim before attachments.send(_, _, file, _, _, _) {
    last own_run(_, _, id) returned stored and identical(file, stored.file)
  }

  run = own_run(caller, request, id)
  folder = database.upload_folder()
  attachments.send(request, folder, run.file, "application/octet-stream", run.file_name, edit out)
}

fn delete(caller: SignedIn<Text>, request: Request, id: Str) -> Response {
  claim before remove_run(_, _, removed) { removed == id }

  database.write(request, caller, (state, tx) => {
    run = remove_run(edit state, access.writer_for(tx), id)
    if run.copy_name is some(name) { copies.erase_later(edit tx, name) }
    http.empty(204)
  })
}

fn remove_run(edit state: State, viewer: Viewer, id: Str) -> Run {
  claim succeeds == (viewer.own_run(old state, id) is not none)
  claim if succeeds { viewer.own_run(old state, id) == result }
  claim if succeeds { state.runs.row((viewer.owner(), id)) is none }
  claim state.runs.differs_only_at(old state.runs, (viewer.owner(), id))

  run = access.run(state, viewer, id)  // This fails unless the viewer has such a run.
  state.runs.remove(viewer.key(id))
  run
}
