// Tests that try every route, to see that members are kept apart and the rules on the data hold.
import server/access_test { Customer }
import server/request_search
import server/scenarios { anonymous }
import server/two_worlds
import ../main { with_server }
import ./clients { accept, log_in, new_api_key, script_with, sign_up, submit }
import ./programs { counter, racing, safe_program, sharing }
import ./replies { gives_back, id_of, is_saved, passed }

with scenarios

// The tests that use this find each route by themselves, and copy these requests.
fn set_up_customer(name: Str) -> Customer {
  (owner, spare) = (sign_up(name), log_in(name))
  source = sharing(["{name}_log"]) + racing(["{name}_count"])
  submission = submit(owner, source, commit: name)
  expect accept(owner, submission).status() == 200
  expect submit(owner, source).status() == 201
  (key, spare_key) = (new_api_key(owner), new_api_key(owner))
  Customer {
    people: [owner, script_with(key.text_at("key"))],
    leavers: [
      (spare, spare.new_request("POST", "/logout", "")),
      (
        script_with(spare_key.text_at("key")),
        owner.new_request("DELETE", "/keys/{id_of(spare_key)}", ""),
      ),
    ],
  }
}

test "each route keeps customers apart" {
  set_time_limit(5m)
  access_test.run(with_server, set_up_customer)
}

// This fails if a generated request breaks a rule in state.stet, causes a panic or gets a 500.
test "no sequence of requests breaks a rule" (seed: request_search.Seed) {
  request_search.run(with_server, seed, set_up_customer)
}

// This runs in two worlds, and Ann submits her program in only one.
test "nobody else can tell that Ann has submitted a program" {
  two_worlds.run(with_server, worlds => {
    (ann, bo) = (set_up_customer("ann").people[0], set_up_customer("bo").people[0])
    _ = worlds.secretly(owner: ann, outsiders: [bo, anonymous()], () => submit(ann, sharing([
      "secret",
    ])))
  })
}

test "nobody else can tell that Ann has built the same commit and program as they do" {
  two_worlds.run(with_server, worlds => {
    (ann, bo) = (set_up_customer("ann").people[0], set_up_customer("bo").people[0])
    expect is_saved(submit(bo, safe_program, commit: "c1"))
    _ = worlds.secretly(
      owner: ann,
      outsiders: [bo, anonymous()],
      () => submit(ann, counter(), commit: "c1"),
    )
    first = submit(bo, counter(), commit: "c1")
    expect is_saved(first) and gives_back(submit(bo, counter(), commit: "c1"), first)
  })
}

// Bo has a project of the same name, so his verdicts would show it if Ann's baseline counted.
test "nobody else can tell which reports Ann has accepted" {
  two_worlds.run(with_server, worlds => {
    (ann, bo) = (set_up_customer("ann").people[0], set_up_customer("bo").people[0])
    chosen = submit(ann, sharing(["log"]) + racing(["head"]))
    _ = worlds.secretly(owner: ann, outsiders: [bo, anonymous()], () => accept(ann, chosen))
    expect not passed(submit(bo, sharing(["log"]))) and not passed(submit(bo, racing(["head"])))
  })
}
