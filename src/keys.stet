// API keys, which build scripts send as bearer tokens.
import json { Json }
import server/account
import server/api_keys { Key }
import server/http { Request, Response, SignedIn }
import server/members
import server/verbs { Verbs }
import ./state { database }

// A route takes only sessions, unless it's added under these options. Those below aren't, so a
// leaked key can't make another or revoke the rest.
pub const allowed = http.Options { caller_kinds: ["_", "key"] }

pub fn add_routes(edit router: http.Router<Text>) {
  router.read("GET /keys", list)
  router.write("DELETE /keys/:id", revoke)
  router.with(members.slow, group => group.write("POST /keys", create))
}

// This needs the password, since a key outlasts the session that made it. The key's text is added
// to the response as "key", and is never shown again.
fn create(caller: SignedIn<Text>, request: Request) -> Response {
  (password, label) = (account.password_if_sent(request), account.text_in(request, "label"))
  api_keys.create(request, caller, password, label, database, password_grace: 0s, (_, _, key) => {
    http.json_of(201, key)
  })
}

data Keys is Json { keys: List<Key> }

fn list(caller: SignedIn<Text>) -> Keys {
  Keys { keys: api_keys.list(database.members(), :member(caller.id)) }
}

fn revoke(caller: SignedIn<Text>, request: Request, id: Str) -> Response {
  database.write(request, caller, (_, tx) => {
    api_keys.revoke(edit tx, :member(tx.user_id), id)
    http.empty(204)
  })
}
