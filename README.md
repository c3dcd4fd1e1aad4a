# Handler Reentrancy Checker

Interrupt handlers often share helper functions. If one handler is interrupted partway through a
helper by another that calls it too, they can corrupt each other's state. This HTTP service finds
those helpers, in programs that are written in [a toy language](#the-language).

It *reports* each function that one handler can reach with interrupts unmasked, and that a
higher-priority handler can reach too, masked or not. Each report has a call path from both handlers.
It also finds [races](#races) on the variables that handlers share. A build script submits every
commit, and fails the build if it has a new report or a new race.

The analysis is proved to miss no report or race, and to give only real ones. Reading a program's
text and answering over HTTP are only tested. [The last section](#whats-proved-and-whats-tested) has
the details.

## A first example

You need `stet`, `curl` and `jq`. Run these commands in one shell, at the top of this project.

Build the server, start it, and wait until it's up. It keeps its data in data/, and prints its log
among the output below.

```sh
stet build
tmp/main &
URL=http://127.0.0.1:8080
curl -s --retry 30 --retry-delay 1 --retry-connrefused -o /dev/null $URL/healthz
```

Sign up, and make a key for your build script:

```sh
TOKEN=$(curl -s $URL/join --json '{"name": "ann", "password": "a long password"}' | jq -r .token)
KEY=$(curl -s $URL/keys --oauth2-bearer "$TOKEN" \
  --json '{"label": "ci", "password": "a long password"}' | jq -r .key)
```

This is the program to check, which is in examples/pump.irq:

```irq
# `enqueue` is safe, since the timer masks interrupts around it. `log` isn't.
handler timer priority 1 {
  mask
  call enqueue
  unmask
  call sample
}

handler uart priority 2 {
  call enqueue
  call log
}

function sample {
  call log
}
function log { }
function enqueue { }
```

Submit it as commit `9f2c` of the project `pump`:

```sh
curl -s "$URL/submissions?project=pump&commit=9f2c" --oauth2-bearer "$KEY" \
  --data-binary @examples/pump.irq > result.json
jq . result.json
```

The verdict is that it hasn't passed, because it has one new report. Your `id` and `submitted_at` will
be different.

```json
{"id": "066480c876a490e9ad64ca3dbd848af6", "project": "pump", "commit": "9f2c",
 "submitted_at": "2027-01-07T20:35:42.074Z", "baseline": null,
 "report_count": 1, "new_report_count": 1, "race_count": 0, "new_race_count": 0, "passed": false}
```

Read that report:

```sh
ID=$(jq -r .id result.json)
curl -s --compressed "$URL/submissions/$ID/reports" --oauth2-bearer "$KEY" | jq .
```

```json
{"reports": [{"function": "log", "line": 17, "is_new": true,
  "preempted": {"handler": "timer", "priority": 1,
    "path": [{"call": "sample", "line": 6}, {"call": "log", "line": 15}]},
  "preempting": {"handler": "uart", "priority": 2, "path": [{"call": "log", "line": 11}]}}],
 "next": null}
```

It says that `timer` reaches `log` through `sample`, with interrupts unmasked. So `uart` can interrupt
it there, and enter `log` too. Moving `call sample` above the `unmask` would fix that.

When you're done, stop the server:

```sh
kill $!
```

## In a build script

This step submits the program, and fails unless it passes. It needs `URL` and `KEY` from above.

```sh
curl -s "$URL/submissions?project=pump&commit=9f2c" --oauth2-bearer "$KEY" \
  --data-binary @examples/pump.irq > result.json &&
  jq -en input.passed result.json  # With `input`, an empty reply fails too.
```

A verdict comes with 201, or with 200 for [a rerun](#reruns), so have your script take either, and go
by `passed`.

### Accepting reports and races

A project's *baseline* is a submission that you've chosen, whose reports and races are accepted. Any
others are new, and with no baseline they all are. To see why a build failed, ask for its new ones.
Then either fix the program, or make that submission the baseline, as the last command does:

```sh
ID=$(jq -r .id result.json)
curl -s --compressed "$URL/submissions/$ID/reports?only_new=true" --oauth2-bearer "$KEY"
curl -s --compressed "$URL/submissions/$ID/races?only_new=true" --oauth2-bearer "$KEY"
curl -s -X PUT $URL/baselines/pump --oauth2-bearer "$KEY" --json "{\"submission\": \"$ID\"}"
```

That changes no verdict that was already given, so run the build again.

**An accepted report or race stays accepted when more handlers or accesses join it.** A baseline knows
a report only by its function's name, and a race by its variable and by the body and kind of its
preempted access. So once the report of `log` is accepted, it isn't new if a third handler starts to
call `log`. Nor is an accepted race new if its higher handler starts to write what it only read.

### On the main branch

A baseline goes on accepting a report or a race after you've fixed it, since submitting never moves
it. So with the first step, a later commit could bring that one back and still pass. On the main
branch use this step instead, which makes each passing build the baseline. What's fixed is then no
longer accepted, and fails the build if it comes back.

```sh
curl -s "$URL/submissions?project=pump&commit=9f2c" --oauth2-bearer "$KEY" \
  --data-binary @examples/pump.irq > result.json &&
  jq -en input.passed result.json &&
  ID=$(jq -er .id result.json) &&
  curl -s -X PUT $URL/baselines/pump --oauth2-bearer "$KEY" --json "{\"submission\": \"$ID\"}" |
  jq -en --arg id "$ID" 'input.submission == $id'
```

It fails, and moves nothing, after a failed build or a reply that isn't a verdict. It also fails
unless the server says that the baseline has moved.

- Other branches use the first step. A fix that isn't merged yet mustn't fail everyone else's builds.
- Run the main branch's builds one at a time, or a slow one could put an older baseline back.
- If you accept another branch's build, merge it before the main branch's next build, which drops
  whatever it doesn't have itself.

### Reruns

A submission is a *rerun* if you already have one with the same project, `commit` and program, byte
for byte. Then nothing is saved and no quota is used. You get 200 in place of 201, and the earlier
submission's summary, with its `id`, `submitted_at` and `baseline`. If several would do, it's the
newest.

A submission with no `commit` is never a rerun. Nor is an old verdict given back once it's out of
date: if the baseline has moved so that other reports or races are new, the rerun is saved, and
gets 201. So a build that failed passes when you accept it and run it again.

An `idempotency-key` header makes no difference to a submission. So send a `commit` if your script
retries: **a retry with no `commit` is saved again.**

## The language

```
handler timer priority 1 {  # A larger number preempts a smaller one.
  mask
  call enqueue
  unmask
}

function enqueue { read queue  write queue }

variable queue
```

- A program has handlers, functions and variables, in any order, and needs at least one handler. A
  body is a list of `call NAME`, `mask`, `unmask`, `read NAME` and `write NAME`. Line breaks only
  matter in ending a `#` comment.
- A name is ASCII letters, digits and `_`, doesn't start with a digit, and isn't a keyword, though it
  may be `variable`, `read` or `write`. Each is defined once. A priority is a whole number from 0.
  Only a function can be called, and only a variable can be read or written.
- A handler starts with interrupts unmasked, and may end with them masked. `mask` holds off every
  handler. Masks nest, and carry across calls and returns, so one function may mask and another unmask.
- An unmask is refused if any path reaches it with no mask to match. A function that nothing calls
  starts with no mask.
- Functions may be recursive, if each one in the cycle unmasks just what it masks, counting what its
  callees do. So one of them can't lift its caller's mask, even for a moment.

## Races

A `read` or a `write` is an *access*. Two accesses conflict if they're to the same variable and at
least one is a write. An access races if a handler can reach it with interrupts unmasked, and a
higher-priority handler can reach a conflicting access, masked or not. One race is listed for each
variable, body and kind of access.

For example, examples/counter.irq has this race, in which `timer` writes `count` and `uart` reads it:

```json
{"races": [{"variable": "count", "is_new": true,
  "preempted": {"handler": "timer", "priority": 1, "path": [{"call": "tick", "line": 2}],
    "inside": "tick", "access": "write", "line": 4},
  "preempting": {"handler": "uart", "priority": 2, "path": [],
    "inside": "uart", "access": "read", "line": 3}}],
 "next": null}
```

**Each access is judged alone.** So `mask read x unmask  mask write x unmask` has no race, although
another handler could change `x` between the read and the write.

## Routes

Send a session's token or a key as a bearer token. Each member sees only their own projects.

| Route | What it does |
|-|-|
| `POST /submissions?project=&commit=` | Analyzes the body, and returns a summary: `id`, `project`, `commit`, `submitted_at`, `baseline`, `report_count`, `new_report_count`, `race_count`, `new_race_count` and `passed`. `commit` is optional. The status is 201, or 200 for a rerun that gets an earlier submission back |
| `GET /submissions?project=&limit=&from=` | Lists summaries, newest first. All three are optional |
| `GET`, `DELETE /submissions/:id` | Shows a summary, or deletes the submission |
| `GET /submissions/:id/reports?only_new=&from=` | Sends reports in pages of about 8 MiB, gzipped if the client accepts that |
| `GET /submissions/:id/races?only_new=&from=` | Sends races in the same way |
| `GET`, `PUT`, `DELETE /baselines/:project` | The submission whose reports and races are accepted, as `{"submission": ID}` |
| `POST`, `GET /keys`, `DELETE /keys/:id` | Makes, lists and revokes keys. A key can't use these |
| `POST /join`, `/login`, `/logout`, `DELETE /me` | Accounts. A key can't use these either |
| `GET /healthz` | Says whether the server is up |

If a page's `next` isn't null, pass it as `from` to get the next. A program that's refused gets 422,
as in `{"error": "unmatched_unmask", "message": "line 3: …", "line": 3}`, and isn't saved. The other
codes are `bad_syntax`, `duplicate_name`, `unknown_function`, `unknown_variable`, `call_to_handler`,
`no_handler`, `unbalanced_recursion` and `nested_too_deeply`.

## Running a server

The server listens on `HOST` and `PORT`, which are 127.0.0.1 and 8080 unless you set them. It keeps its
data in the folder that `DATA` names, or else in data/. If clients call it by a domain name, list that
in `HOSTS`.

**Anyone who can reach the server may sign up and use its disk.** Each account has its own quota, which
counts its source but not the other data that's saved with it, and nothing limits the number of
accounts. So only let people whom you trust reach it.

## Damaged data and backups

The server notices damage to its files when it reads them, but doesn't repair it. One flipped bit in
a saved program does all this, and a restart doesn't help:

- **Reading.** That submission's reports and races get 500 `damaged`, as may those of others that are
  stored beside it, whoever they belong to. Summaries and the list still work.
- **Saving.** A build gets 500 `damaged`, and no verdict, if it's a rerun of that submission or has it
  as its baseline. Other builds go on working for a time. But the store can't merge a damaged file
  with newer ones, and so in the end stops saving or deleting anyone's submissions.
- **Deleting.** Deleting that submission gets 500 `damaged`. Deleting its account gets 204 and closes
  the account, but **its programs can all stay in the files,** including those that aren't damaged. So
  can anything else in that file that someone deletes.

Summaries, baselines, accounts, keys and the latest programs are in the journal, `DATA`/state.*. If
that's damaged, the server refuses to start, and exits with 4.

**To learn of damage, watch the server's standard error for the word `damaged`,** as in
`store: 9092615100.table is damaged`. If an account's deletion is held up, it also says that
`members.clean_up_removed is stuck`. `/healthz` still gets 200. Starting doesn't check the saved
programs, so damage to one that nobody reads can go unnoticed for a long time.

### Taking a backup

**Stop the server first,** with SIGTERM or Ctrl-C, and wait for it to exit. Run this where you start
it, with the same `DATA`, and then start it again:

```sh
BACKUP=backups/$(date -u +%Y%m%dT%H%M%SZ).tar.gz
mkdir -p -m 700 backups &&
  tar -czhf "$BACKUP.part" --exclude '*room' -C "${DATA:-data}" . &&
  mv "$BACKUP.part" "$BACKUP"
```

The `room` files only hold spare space on the disk. Copy the backup to another machine, and keep it
private, since it has every member's programs and password hash. Keep older ones too, because a backup
copies any damage that nobody has noticed yet.

### Restoring one

**Stop the server first** in the same way, run this, and then start it again:

```sh
BACKUP=$(ls backups/*.tar.gz | tail -n 1)  # The newest. Name an older one if that has the damage.
DIR=${DATA:-data} && DIR=${DIR%/} && mkdir -p "$DIR" &&
  NEW=$(mktemp -d "$DIR.XXXXXX") &&
  tar -xzf "$BACKUP" -C "$NEW" &&
  mv "$DIR" "$NEW.replaced" && mv "$NEW" "$DIR"
```

That leaves the data that it replaced beside the new, in a folder whose name ends with `.replaced`.
Remove that once the server works.

**A restore brings back whatever was deleted or revoked since the backup:** submissions, accounts,
keys and sessions. So delete or revoke those again. It also loses whatever was saved since, and puts
each baseline back where it was, which may accept a report or a race again.

## What's proved, and what's tested

What's proved holds for every input, within the limits below. What's only tested is known to hold for
the inputs that the tests try.

### Proved

All of these proofs have the same limits:

- They start once a program has been parsed. Reading its text, matching up its names and counting its
  lines are only tested.
- They take a recursive call to return, and to leave the mask as it was.
- They stop short of HTTP. That a route passes on what you sent, and replies with the proved answer,
  is only tested.
- They trust Stet's store. They don't rule out a panic or a request that runs out of time, either of
  which gets an error and no verdict.

**Reports**

- A report has a real call path from each of its two handlers, with the right names, priorities and
  lines. `preempted` and `preempting` are never swapped.
- Interrupts are unmasked at the end of the lower handler's path, so a function that is reached only
  with interrupts masked is never reported.
- The preempting handler is a different one, of strictly higher priority.
- Every function that has two such paths is reported.
- Of the handlers that could be named, these two have the lowest and the highest priority. A tie goes
  to the first in the source. Neither has a shorter path that would do.
- Following `next` gives each report once, in the order of the source, and comes to an end.

**Races**

- A race has a real call path from each of its two handlers to two accesses that conflict, with the
  right names, priorities, kinds and lines. `preempted` and `preempting` are never swapped.
- The preempted handler is unmasked at its access, and the other has a strictly higher priority.
- Every access that races is listed, unless an earlier one with the same variable, body and kind is.
  No two that are listed share all three.
- The two handlers and their paths are chosen as for a report. If the higher one reaches several
  conflicting accesses, you're shown the first in the source, which may not be the first to run.
- Following `next` gives each race once, in the order of the source, and comes to an end.

**Refusals about masks**

- If a path from a handler comes to an unmask with no mask to match, the program is refused.
- A program is only refused for a fault that it has, on the line that's named. The faults are an
  unmatched unmask, breaking the rule on recursion, and passing the limit on depth in NOTES.md.
- `unmatched_unmask` names an unmask that a real path reaches with no mask left, from a handler or from
  a function that nothing calls.

If a program has several faults, it isn't proved that you're told of the unmatched unmask.

**Saved verdicts**

- A submission passes exactly when its project's baseline, at that moment, has all of its reports and
  races. With no baseline, it passes only if it has none.
- A report is matched by its function's name, and a race by its variable, body and kind, even if the
  handlers or paths have changed. No two bodies in a program share a name, nor do two variables.
- A submission's counts are those of the reports and races in its saved program. Its pages hold just
  those, or with `only_new` just the new ones.
- A baseline can only be set to one of your own submissions to the same project.
- Submitting moves no baseline. A submission is never edited, and it's saved and removed together with
  its program.

That a 201 has saved your program under your project and commit, and that its reply has the saved
verdict, is only tested.

**Reruns,** whenever a submission is given back:

- It's one that you still have, with the same project, commit and program, byte for byte. A submission
  with no commit never gets one back.
- Its reports, its races, which of them are new and whether it passed are what the program would get
  now, from the project's current baseline.
- No submission or baseline is added or changed.

That a rerun does get one back, and that it's the newest, is only tested.

**Privacy,** if sign-in is right and each route passes on its real caller:

- Nobody else can change or delete your submissions, programs or baselines.
- The server opens them for no other member. That it doesn't pass on what it has read is only tested.
- What other members have saved makes no difference when the server looks up one of your submissions,
  programs or baselines, or compares a program with one.

That leaves out accounts and keys, the list of submissions, the search for a rerun's earlier
submission, the quotas and timing. Nor is it proved that your ids, project names, commits and
programs' sizes and hashes stay private, since any of the server's code can look those up. An id
shows when it was made.

### Checked at run time

- Every analysis checks that each function is worked out after its callees, and that what it's taken
  to do to the mask is what its body does. The proofs about masks rely on that.
- Every request for reports or races checks that the source still gives the ones that were saved. That
  can only fail if a release changes the analysis, and then the request gets 409 `checker_changed`.
- Every change checks that a baseline's submission isn't deleted, and that the quotas are kept.

### Only tested

- A program's text is parsed or refused as it should be, and the analysis of a valid program ends
  without a panic.
- The right fault is named if there are several. That includes naming the first unmask on a path to
  run out of masks, and naming it in a recursion or in a program that's too deep.
- An unmatched unmask is refused in a function that nothing calls.
- The right functions are found to be recursive, and a program is refused if its masks or unmasks add
  up to more than 64 bits can count.
- Each route accepts a valid request, passes it on unchanged, and sends the proved answer.
- A program from before there were variables is read as it was, and data that was saved then opens.
- A rerun finds its earlier submission: after a restart, with a full quota, among identical requests
  that arrive at once, and in data from before reruns were given back.
- An `idempotency-key` makes no difference to a submission, even if an earlier release stored it.
- A verdict comes within a few seconds.
- Backups, restores and damage do what this page says. That damage stops all saving in the end is the
  store's own warning, and isn't tested here.
- A deleted program leaves undamaged files within a day.
- Pages have the right size, and what was saved survives a crash. The list of submissions, accounts,
  keys and compression all work.

The pages and refusals of 20,000 random programs, half of which may be recursive, are compared with
a model that runs each handler. So are the races of 10,000 more, and the refusals of 400 large ones
with a stray unmask. The refusals of 2,000 very deep ones are compared with an exact count. Random
sequences of requests are compared with a model of baselines and reruns, and other tests check that
no reply to one member depends on what another has submitted or accepted. One script runs 4 MiB
programs through the built server, with up to 540,000 races, and reruns one among 1 GiB of others.
Others run this page's commands. They try the build steps on replies that aren't a verdict. They also
run the first example, the main branch's step, a backup and a restore against the built server, and
flip a bit in its files.
