// The routes for each member's titration runs.
import json { Json }
import multipart
import server/attachments
import server/http { Created, Reply, Response, SignedIn }
import server/private_rows { Private }
import server/rules
import server/verbs { Verbs }
import ./access
import ./state { database, Run }
import ./units { Concentration, Spacing }
import ./upload

const max_form_bytes = 4 << 20

pub fn add_routes(edit router: http.Router<Text>) {
  router.with(http.Options { max_body: max_form_bytes }, group => group.write("POST /runs", create))
}

// Responses have their own type, so that a field added to the stored Run isn't sent by accident.
data RunView {
  id: Text,
  sample: Text,
  uploaded: Moment,
  file_name: Text,
  concentration_mol_per_l: Concentration,
  spacing_ml: Spacing,
}

RunView is Json { writes_null = true }

fn view(id: Str, run: Run) -> RunView {
  RunView {
    id,
    sample: run.sample,
    uploaded: run.uploaded,
    file_name: run.file_name,
    concentration_mol_per_l: run.concentration,
    spacing_ml: run.spacing,
  }
}

fn create(caller: SignedIn<Text>, form: multipart.Form) -> Response {
  sent = upload.read(form)
  attachments.create_many(
    rules.caller(caller),
    caller.id,
    database.upload_folder(),
    [sent.content],
    database,
    (state, tx, files) => {
      id = tx.new_id()
      run = Run {
        sample: sent.sample,
        uploaded: tx.now,
        concentration: sent.concentration,
        spacing: sent.spacing,
        file_name: sent.file_name,
        file: files[0],
      }

      state.runs.insert(access.writer_for(tx).key(id), Private(tx.user_id, run))
      Created(view(id, run)).respond()
    },
  )
}
