// A second copy of each run's file, for analyzing it again, since server/attachments can only send
// a file to a client. A copy is on disk before its run is saved, and is erased once no run has it.
import codec
import error
import io
import settings
import sha256 { sha256 }
import uuid
import server/http
import server/jobs
import server/saved_state { Tx }
import ./state { database, Run }

// Where the copies are. Handlers and jobs get this from `settings.Given`.
pub type Folder { path: Path }

// Call this once the store is open, and before serving. It erases what a crash left behind, and
// would take an upload that's under way for that.
pub fn open() -> Folder {
  data_folder = settings.path("DATA") else "data"
  folder = Folder { path: "{data_folder}/copies" }
  io.make_folders(folder.path)

  state = database.state()
  for name in io.list_names(folder.path) {
    if state.runs.count_by(it => it.copy_name, name) > 0 { continue }
    io.remove("{folder.path}/{name}") catch e { Log.line("couldn't erase a stray copy: {e}") }
  }

  folder
}

fn path_of(name: Str) -> Path { "{settings.Given<Folder>.get().path}/{name}" }

// Writes a copy, and passes its name to `save_run`. If that may have saved the run though it
// failed, the copy stays, and the next start decides.
pub fn keep<T: Owned>(content: [u8], save_run: fn(Str) -> T fails error.Error) -> T {
  name = "{uuid.v4(Random.bytes(16))}"
  io.save(path_of(name), content) catch e {
    discard(name)
    fail e.no_effect_error()
  }

  save_run(name) catch e {
    if e.had_no_effect() { discard(name) }
    fail e
  }
}

fn discard(name: Str) {
  as_cleanup(() => io.remove(path_of(name))) catch e {
    Log.line("couldn't erase a copy, so the next start will: {e}")
  }
}

// Returns the bytes of the run's file. Fails with a 409 if the run has no sound copy of it, since
// trying again wouldn't help.
pub fn read(run: Run) -> List<u8> {
  name = run.copy_name else fail upload_again()
  content = io.read(path_of(name)) catch e {
    Log.line("couldn't read a copy: {e}")
    fail if e.reason is :missing { upload_again() } else { error.new(503, "a copy can't be read") }
  }

  if codec.hex(sha256(content)) != run.file.sha256 {
    Log.line("the copy {name} is damaged")
    fail upload_again()
  }

  content
}

fn upload_again() -> error.Error {
  error.conflict(
    "This run can't be analyzed again. Download its original, and upload that.",
    code: "upload_again",
  )
}

data Erasures {}
Erasures is jobs.Queue { name = "erase_copies" }

// Call this in the change that removes the copy's run.
pub fn erase_later(edit tx: Tx, name: Str) {
  tx.allow_when_full()  // The job mustn't stop a deletion from freeing space.
  owner = copy tx.user_id
  Erasures {}.add(edit tx, owner, name)
}

pub fn add_eraser(edit router: http.Router<Text>) {
  router.background(() => Erasures {}.run_calls(database, :one_peer, job => {
    io.remove(path_of(job.value)) catch e { fail e.error() }
  }))
}
