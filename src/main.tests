// A scene runs the real server on a simulated network, disk and clock. Those here are about who
// may do what, and scenes/ has a file for each other subject.
import server/access_test { Customer }
import server/request_search
import server/scenarios { TestClient, anonymous, as_user, day, wait }
import server/two_worlds
import ./scenes/client { post_run, reanalyze, sign_up }
import ./scenes/exports { marked_export }

with scenarios

pub fn with_server(scenario: fn()) { scenarios.run(main, scenario) }

fn log_in(name: Str) -> TestClient {
  as_user(name)
    .with_login(anonymous().post("/login", "name={name}&password={name}+password", :form))
}

// The access test and the search find each route by themselves, but can't make up an upload.
fn set_up_customer(name: Str) -> Customer {
  (owner, spare) = (sign_up(name), log_in(name))
  expect reanalyze(owner, post_run(owner, marked_export(name), name), "ratio=2").status() == 201
  Customer { people: [owner], leavers: [(spare, spare.new_request("POST", "/logout", ""))] }
}

test "each route keeps members apart" {
  set_time_limit(5m)
  access_test.run(with_server, set_up_customer)
}

// This fails if a generated request breaks a rule in state.stet, causes a panic or gets a 500.
test "no sequence of requests breaks a rule" (seed: request_search.Seed) {
  request_search.run(with_server, seed, set_up_customer)
}

// Ann uploads in only one of two worlds, and Bo and a guest have to be sent the same in both.
test "nobody else can tell that Ann has a run" {
  two_worlds.run(with_server, worlds => {
    (ann, bo) = (set_up_customer("ann").people[0], set_up_customer("bo").people[0])
    _ = worlds.secretly(owner: ann, outsiders: [bo, anonymous()], () => post_run(ann))

    // The test can't make up an upload, and the id of Bo's next run mustn't count Ann's.
    expect post_run(bo).status() == 201
  })
}

test "an old session needs the password to delete the account" {
  with_server(() => {
    ann = sign_up("ann")
    wait(day)
    expect ann.delete("/me").status() == 403
    expect ann.call("DELETE", "/me", `{"password":"ann password"}`).status() == 204
  })
}
