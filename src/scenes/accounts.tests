// API keys, sessions and leaving.
import server/scenarios { count_files_containing, day, wait }
import ../main { with_server }
import ./clients { log_in, new_api_key, new_script, script_with, sign_up, submit }
import ./programs { counter, logger, safe_program, sharing }
import ./replies { id_of }

with scenarios

test "a build script submits with a key, until it's revoked" {
  with_server(() => {
    ann = sign_up("ann")
    key = new_api_key(ann)
    script = script_with(key.text_at("key"))
    id = id_of(submit(script, sharing(["log"])))
    expect script.get("/submissions/{id}/reports").int_at("reports.size") == 1
    expect ann.get("/submissions").text_at("submissions.0.id") == id

    listed = ann.get("/keys")
    expect listed.text_at("keys.0.label") == "ann ci" and not listed.contains(key.text_at("key"))
    expect sign_up("bo").delete("/keys/{id_of(key)}").status() == 404
    expect ann.delete("/keys/{id_of(key)}").status() == 204
    expect submit(script, safe_program).status() == 401
  })
}

test "making a key takes the password, and a key can't manage the account" {
  with_server(() => {
    ann = sign_up("ann")
    expect ann.post("/keys", "label=ci", :form).status() == 403
    key = new_api_key(ann)
    script = script_with(key.text_at("key"))
    expect script.post("/keys", "label=more&password=ann+password", :form).status() == 401
    expect script.get("/keys").status() == 401
    expect script.delete("/keys/{id_of(key)}").status() == 401
    expect script.call("DELETE", "/me", `{"password":"ann password"}`).status() == 401
  })
}

test "a key outlasts the session that made it, but not its account" {
  with_server(() => {
    ann = sign_up("ann")
    script = new_script(ann)
    id = id_of(submit(script, logger))
    expect ann.post("/logout", "").status() == 204
    expect ann.get("/submissions").status() == 401
    expect script.get("/submissions/{id}").status() == 200

    expect log_in("ann").delete("/me").status() == 204
    expect submit(script, logger).status() == 401
  })
}

test "an old session needs the password to delete the account" {
  with_server(() => {
    ann = sign_up("ann")
    wait(day)
    expect ann.delete("/me").status() == 403
    expect ann.call("DELETE", "/me", `{"password":"ann password"}`).status() == 204
  })
}

test "a deleted program leaves the files within a day, alone or with its account" {
  with_server(() => {
    ann = sign_up("ann")
    id = id_of(submit(ann, counter() + "# a trade secret"))
    wait(day)
    expect count_files_containing("a trade secret") > 0

    path = each("/submissions/{id}", "/me")
    expect ann.call("DELETE", path, `{"password":"ann password"}`).status() == 204
    wait(day)
    expect count_files_containing("a trade secret") == 0
  })
}
