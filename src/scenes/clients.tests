// The clients that the tests in this folder use, and the requests that they make.
import json
import server/scenarios { anonymous, as_user, Reply, TestClient }
import ./replies { id_of, ids_in }

pub fn sign_up(name: Str) -> TestClient {
  as_user(name).with_login(anonymous().post("/join", "name={name}&password={name}+password", :form))
}

pub fn log_in(name: Str) -> TestClient {
  as_user(name)
    .with_login(anonymous().post("/login", "name={name}&password={name}+password", :form))
}

pub fn new_api_key(owner: TestClient) -> Reply {
  owner.post("/keys", "label={owner.name}+ci&password={owner.name}+password", :form)
}

pub fn script_with(api_key: Str) -> TestClient {
  as_user("script").with_header("authorization", "Bearer {api_key}")
}

// A build script that has a new API key of this member's.
pub fn new_script(owner: TestClient) -> TestClient {
  script_with(new_api_key(owner).text_at("key"))
}

pub fn with_idempotency_key(client: TestClient, key: Str) -> TestClient {
  client.with_header("idempotency-key", key)
}

// Posts a program. A `commit` or a `project` that's none is left out of the query.
pub fn submit(
  client: TestClient,
  source: [u8],
  commit: Str? = none,
  project: Str? = "pump",
) -> Reply {
  path = "/submissions"
    + (project.map(name => "?project={name}") else "")
    + (commit.map(name => "&commit={name}") else "")
  text = source.utf8() else return client.call_with_bytes("POST", path, source)
  client.post(path, text, :text)
}

pub fn accept(client: TestClient, submission: Reply) -> Reply {
  client.put("/baselines/pump", json.object().put("submission", id_of(submission)).finish())
}

pub fn races_of(client: TestClient, submission: Reply, query: Str = "") -> Reply {
  client.get("/submissions/{id_of(submission)}/races{query}")
}

pub fn listed_ids(client: TestClient) -> List<Text> { ids_in(client.get("/submissions")) }
