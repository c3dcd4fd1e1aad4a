// These tests run the real server on a simulated network, disk and clock.
import server/access_test { Customer }
import server/request_search
import server/scenarios { Reply, TestClient, anonymous, as_user, day, kill, start, wait }

with scenarios

fn with_server(scenario: fn()) { scenarios.run(main, scenario) }

fn sign_up(name: Str) -> TestClient {
  as_user(name).with_login(anonymous().post("/join", "name={name}&password={name}+password", :form))
}

fn log_in(name: Str) -> TestClient {
  as_user(name)
    .with_login(anonymous().post("/login", "name={name}&password={name}+password", :form))
}

fn submit(client: TestClient, source: Str) -> Reply {
  client.post("/submissions?project=pump", source, :text)
}

const safe_program = "handler timer priority 1 \{ }"

test "a submission is saved once for each idempotency key, and survives a crash" {
  with_server(() => {
    ann = sign_up("ann").with_header("idempotency-key", "k")
    first = submit(ann, safe_program)
    expect first.status() == 201

    kill()
    start([])
    expect submit(ann, safe_program).text_at("id") == first.text_at("id")
  })
}

test "a submission needs a member and a project's name" {
  with_server(() => {
    expect submit(anonymous(), safe_program).status() == 401
    query = each("", "?project=", "?project=a%2Fb", "?project=..")
    expect sign_up("ann").post("/submissions{query}", safe_program, :text).status() == 400
  })
}

// The next two tests find each route by themselves, and copy these requests.
fn set_up_customer(name: Str) -> Customer {
  (owner, spare) = (sign_up(name), log_in(name))
  expect submit(owner, safe_program).status() == 201
  Customer { people: [owner], leavers: [(spare, spare.new_request("POST", "/logout", ""))] }
}

test "each route keeps customers apart" {
  set_time_limit(5m)
  access_test.run(with_server, set_up_customer)
}

// This fails if a generated request breaks a rule in state.stet, causes a panic or gets a 500.
test "no sequence of requests breaks a rule" (seed: request_search.Seed) {
  request_search.run(with_server, seed, set_up_customer)
}

test "an old session needs the password to delete the account" {
  with_server(() => {
    ann = sign_up("ann")
    wait(day)
    expect ann.delete("/me").status() == 403
    expect ann.call("DELETE", "/me", `{"password":"ann password"}`).status() == 204
  })
}
