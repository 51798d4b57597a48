// A server that finds the endpoints of uploaded pH titration curves. accounts.stet and runs.stet
// have the routes, state.stet has the data, and access.stet says who may do what. NOTES.md lists
// what must always hold, and README.md says what checks it.

import cores
import settings
import system
import server/auth
import server/config
import server/http
import server/members
import server/private_rows
import server/saved_state
import ./access
import ./accounts
import ./copies
import ./runs
import ./state { database }

// A saved run can only be read for its owner, once they've signed in or in a change that's made
// for them. That takes this claim and those in src/access.stet.
// - It trusts sign-in, and doesn't cover another program that opens the same data.
// - It doesn't follow a run's text once that's been read. Nor does it hide keys, counts or what's
//   in an index, and `==` can confirm an exact guess.
claim never uses private_rows.read_as except [access.viewer_for, access.writer_for]

fn add_routes(edit router: http.Router<Text>) {
  accounts.add_routes(edit router)
  runs.add_routes(edit router)
  copies.add_eraser(edit router)
  router.health("/healthz", () => true)
}

fn sign_in(request: http.SignInRequest) -> auth.SignIn<Text> {
  members.identify_caller(request, database.members())
}

// HOSTS lists the names that the server answers to, and DATA is the folder for its data.
fn main() {
  system.private_file_modes()  // so that this machine's other users can't read what it saves
  host = settings.host("HOST") else "127.0.0.1"
  port = settings.port("PORT") else 8080

  http_config = http.Config {
    max_body: 65_536,
    logged_params: ["id"],  // The log shows each write's :id, so it mustn't be a secret.
  }

  // Check the settings first, since opening the data may upgrade it, and that can't be undone.
  http_config.validate(host)
  with saved_state.Store = database.open() {
    copies_folder = copies.open()

    // Up to four cores serve requests. They share what's provided above, and each has its own
    // copy of anything that's created inside this call.
    cores.each(config.core_count(port), _ => {
      with settings.Given = settings.give(copies_folder) {
        http.serve(
          host,
          port,
          http_config,
          sign_in,
          http.coded_errors,
          add_routes,
          store: database.upkeep(),
        )
      }
    })
  }
}
