# Handler Reentrancy Checker

An HTTP service that reads programs in a toy interrupt-handler language. It reports each function
that one handler can reach with interrupts unmasked, and that a higher-priority handler can reach
too, with a call path from each. Build scripts submit every commit, and fail on new reports.

## Running it

`stet build` writes the server to tmp/main. It listens on `HOST` and `PORT` (127.0.0.1 and 8080),
and keeps its data in `DATA` (data/). If clients call it by a domain name, list that in `HOSTS`.

Sign up, and make a key for your build script:

```sh
URL=http://127.0.0.1:8080
TOKEN=$(curl -s $URL/join --json '{"name": "ann", "password": "a long password"}' | jq -r .token)
KEY=$(curl -s $URL/keys --oauth2-bearer "$TOKEN" \
  --json '{"label": "ci", "password": "a long password"}' | jq -r .key)
```

In the build, submit the program. This one fails, because `log` is reported:

```sh
curl -s "$URL/submissions?project=pump&commit=9f2c" --oauth2-bearer "$KEY" \
  --data-binary @examples/pump.irq -o result.json &&
  jq -e .passed result.json
```

See why, and then either fix the program or accept its reports as the project's baseline:

```sh
ID=$(jq -r .id result.json)
curl -s --compressed "$URL/submissions/$ID/reports?only_new=true" --oauth2-bearer "$KEY"
curl -s -X PUT $URL/baselines/pump --oauth2-bearer "$KEY" --json "{\"submission\": \"$ID\"}"
```

```json
{"reports": [{"function": "log", "line": 17, "is_new": true,
  "preempted": {"handler": "timer", "priority": 1,
    "path": [{"call": "sample", "line": 6}, {"call": "log", "line": 15}]},
  "preempting": {"handler": "uart", "priority": 2, "path": [{"call": "log", "line": 11}]}}],
 "next": null}
```

## The language

```
handler timer priority 1 {  # A larger number preempts a smaller one.
  mask
  call enqueue
  unmask
}

function enqueue { }
```

- A program has handlers and functions, in any order, and needs at least one handler. A body is a
  list of `call NAME`, `mask` and `unmask`. Line breaks only matter in ending a `#` comment.
- A name is ASCII letters, digits and `_`, doesn't start with a digit, and isn't a keyword. Each is
  defined once. A priority is a whole number from 0. Only a function can be called.
- A handler starts with interrupts unmasked, and may end with them masked. `mask` holds off every
  handler. Masks nest, and carry across calls and returns, so one function may mask and another unmask.
- An unmask is refused if any path reaches it with no mask to match. A function that nothing calls
  starts with no mask.
- Functions may be recursive, if each one in the cycle unmasks just what it masks, counting what its
  callees do.

## Routes

Send a session's token or a key as a bearer token. Each member sees only their own projects.

| Route | What it does |
|-|-|
| `POST /submissions?project=&commit=` | Analyzes the body, and returns a summary: `id`, `project`, `commit`, `submitted_at`, `baseline`, `report_count`, `new_report_count` and `passed`. `commit` is optional |
| `GET /submissions?project=&limit=&from=` | Lists summaries, newest first. All three are optional |
| `GET`, `DELETE /submissions/:id` | Shows a summary, or deletes the submission |
| `GET /submissions/:id/reports?only_new=&from=` | Sends reports in pages of about 8 MiB, gzipped if the client accepts that |
| `GET`, `PUT`, `DELETE /baselines/:project` | The submission whose reports are accepted, as `{"submission": ID}` |
| `POST`, `GET /keys`, `DELETE /keys/:id` | Makes, lists and revokes keys. A key can't use these |
| `POST /join`, `/login`, `/logout`, `DELETE /me` | Accounts. A key can't use these either |
| `GET /healthz` | Says whether the server is up |

If a page's `next` isn't null, pass it as `from` to get the next. A program that's refused gets 422,
as in `{"error": "unmatched_unmask", "message": "line 3: …", "line": 3}`, and isn't saved. The other
codes are `bad_syntax`, `duplicate_name`, `unknown_function`, `call_to_handler`, `no_handler`,
`unbalanced_recursion` and `nested_too_deeply`.

## What's proved, and what's tested

These are proved for every program, once it has been parsed:

- Each reported function has a real call path from each of its two handlers.
- Interrupts are unmasked at the end of the lower handler's path, so a function that is reached only
  with interrupts masked is never reported.
- The preempting handler is a different one, of strictly higher priority.
- Every function that has two such paths is reported.
- If a program is accepted, no path from a handler comes to an unmask with no mask to match.
- Given the names that a submission and its baseline report, the new ones are exactly those that the
  baseline lacks.
- A saved row can only be opened for its owner, if sign-in and the store are right.

Checked at run time: the proofs about masks rely on what each function does to the mask, which is
checked against its body in every analysis. Every change to the store is checked to touch only its
member's rows, and to keep within the quotas.

Only tested: parsing; that a valid program isn't refused, and which line a refusal names; which two
handlers and paths a report picks; turning paths into names, lines and pages; finding the baseline
and setting `passed`; keys, compression, and surviving a crash. The analysis is also compared with a
model that runs each handler, on 20,000 random programs, and a script runs a 4 MiB program through
the built server.
