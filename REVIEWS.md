# Reviews

## 2027-01-07, of 85539fa

One small bug, in which fault a refusal names. I saw no wrong report or race, no lost data and nothing
of one member's shown to another.

### Bugs

1. **An unmatched unmask is refused as `nested_too_deeply`, on another line, though only unmasks pass
   the limit on depth.** The program is still refused, and it takes billions of paths to get there.
   - Input: submit what this prints.
     ```sh
     echo 'handler h priority 1 { call u31 call m29 call m29 call m29 call m29 }'
     echo 'function u0 { unmask }'
     for i in $(seq 31); do echo "function u$i { call u$((i-1)) call u$((i-1)) }"; done
     echo 'function m0 { mask }'
     for i in $(seq 29); do echo "function m$i { call m$((i-1)) call m$((i-1)) }"; done
     ```
   - Right answer: 422 `unmatched_unmask`, line 2. That's the first mask or unmask that `h` runs. The
     depth in `h` never rises above 0, and no body's passes 2^29, which is under 1,000,000,000.
     NOTES.md says "If it's only unmasks that pass that limit, and a path runs out of masks, the
     refusal is `unmatched_unmask`", and SPEC.md asks for the unmask's line.
   - What it did: 422 `nested_too_deeply`, line 32. With one `call m29` fewer, it answers rightly.

### For the owner to decide

README.md or NOTES.md allows each of these. I tried them, and they could hurt a user. Program A is
examples/counter.irq.

1. **A retry can pass a build that should now fail.** Accept A, submit it with an `idempotency-key`,
   delete the baseline, and send that request again. It gets `passed: true`, even once that submission
   is deleted, where without the header it gets `passed: false`. The store keeps keys for a day, so a
   script that uses its commit as the key escapes rule 6 for that long. Should the verdict be checked
   again?
2. **Accepting a report or a race also accepts later, worse ones of the same name.** Accept A, in which
   `uart` only reads `count`, and then have it write `count` too. That passes. So does a third handler
   that starts to call an accepted function. Should a new handler or conflicting access be new?
3. **With a full quota, a build that's accepted can't be rerun.** Fill the quota, accept a failed build
   and run it again. It gets 409 and no verdict until something is deleted, where the ticket would give
   200. This follows from the open question in NOTES.md.
4. **Two real hazards pass.** One is `function f { unmask mask }`, when two handlers of different
   priority each run `mask call f unmask`, so that one can enter `f` while the other is inside it. The
   other is `mask read x unmask mask write x unmask`, when a higher handler writes `x`. Should either
   get a warning?
5. **One stray mask can be blamed on the wrong line.** If 2^30 paths lead to it, the refusal is
   `nested_too_deeply` at a call, and doesn't say where the mask is. With more paths, that also hid a
   bare `unmask` in another handler.
6. **A build script's key can accept any failing build, and delete submissions.** So can anyone who can
   edit the script. Should there be a key that only submits and reads?

### What I tried

All of it was against the built server.

- 12,000 submissions of random programs, with recursion and odd layout, among changes of baseline,
  deletions and 31 restarts. A model that I wrote apart from the project's agreed on the refusals,
  reports, races, verdicts and reruns.
- Odd source, priorities, commits, queries and cursors, uploads that were cut short, reused idempotency
  keys, the edges of the limits on size and depth, and README.md's commands.
- A stranger, another member, a key on the account's routes, and a deleted account's name taken again.
- 18 shapes of 4 MiB program, with up to 563,072 races. Each got its answer in under 0.5 s. With 32 of
  the worst at once, the slowest took 8 s and three got 503.
- Both quotas when full. The oldest of 256 commits of one 4 MiB program came back in 0.3 s, also after
  a kill. Deleting the account freed its disk.
- 20 kills or stops while eight clients submitted, which lost and duplicated nothing. A second server on
  the same data, and data files that were halved or removed, after which it either refused to start or
  had every submission. Both old data folders, through a link.

## 2027-01-07, of 8da2b48

The code is the same as above, and I looked where that review didn't. I found no new bug.

### For the owner to decide

I tried each of these, and none is in the list above. README.md or NOTES.md allows the first four.

1. **A race that was fixed can come back, and the build passes.** Accept A. Put `mask` and `unmask`
   around `call tick`, which passes with no races. Submit A as a later commit, and it gets
   `passed: true` with `race_count` 1. A script can avoid that by moving the baseline after each passing
   build, but README.md's doesn't. Should it, or should a fix drop what was accepted?
2. **A forgotten `unmask` hides a race, with no warning.** In A, change `timer`'s body to
   `mask call tick`. That passes with no races, though the handler ends with interrupts off. Should a
   handler that ends masked get a warning?
3. **Removing the last use of a helper gets the whole program refused.** With `function lock { mask }`
   and `function unlock { unmask }`, a handler that calls both is fine. Empty its body, and the program
   gets 422 `unmatched_unmask` at `unlock`, which no baseline can accept. So a shared file of helpers
   breaks each build that doesn't use them. Should code that no handler reaches be refused?
4. **Nothing limits how much of the disk strangers take.** One address opened 50 accounts in under a
   second, and each has its own quota, which counts only source. One of them took 2.9 GB of disk in 36 s,
   with 256 programs of 2,070 reported functions whose names had 1,001 characters. Should sign-up be
   closed, or README.md say to keep the server off the open internet?
5. **A damaged program can't be deleted, and outlasts its account.** Flip one bit of a saved program
   in a .table file under `DATA`. Reading its races gets 500 `damaged`, which is right, but deleting it
   gets 500 too. `DELETE /me` gets 204, yet two minutes and a restart later all 24 of the member's
   programs were still in the files, where with no damage none was. The log reports the damage, and
   `stet doc DISK` warns that it will stop everyone's writes. Should README.md tell an operator to keep
   backups?

### What I tried

All of it was against built servers.

- Rule 11, against a build of 52740d2, from before variables: 6,000 random programs, with names such as
  `read` and `variable`. The 3,774 that it accepted had the same reports. After an upgrade of its data,
  each came back as a rerun.
- An upgrade of a full quota from a build of 21c290a, with 543,674 races in each program, and three
  kills on the way. The next start took 19 s, and nothing was lost. I then deleted that account, with
  another kill, and its disk was freed within a minute.
- Going back a release and forward again, which kept the data. Going back two is refused at the start.
- 69,000 requests from 16 clients of two members at once, which submitted, deleted and moved baselines.
  Each verdict fitted the baseline that it named, no rerun was saved twice, and nothing was given back
  once it had been deleted.
- One program and commit in 10,000 projects. A rerun of the oldest took 0.02 s, and the list was whole.
- One member sending 32 of the worst programs at once. Another's small builds took under 0.6 s.
- Memory limits of 256 MB to 2 GB. Six shapes of 4 MiB program worked one at a time under each. Twelve
  at once needed 1 GB, and below that some got 500, 503 or 507, while the server stayed up.
- Disk writes that began to fail while it ran. Submissions got 507, recovered without a restart, and
  none that had got 201 was lost. With one bit flipped in each data file in turn, it gave the right
  answer or a 500, or refused to start.
- A key revoked, a session ended and an account deleted during an upload, each of which got 401.
- Ten forms of `accept-encoding`, chunked and gzipped uploads, UTF-16, control characters and broken
  UTF-8 at the end of a comment, and commits that differ only in a NUL, a space or an escape.
