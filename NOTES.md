# Notes

## Open questions about the spec

None.

## What must always hold

1. Every report shows me a real call path from each of its two handlers to the function.
2. Interrupts are unmasked where the lower-priority path reaches the function, so a function that is
   reached only with interrupts masked is never reported.
3. A handler is never said to preempt itself, or a handler of equal or higher priority.
4. If one handler can reach a function unmasked, and a higher-priority one can reach it too, I'm told.
5. I'm told of every race, and each one that I'm shown is real: both paths lead to conflicting
   accesses, and the handler of strictly lower priority is unmasked at its access.
6. An unmask with no matching mask before it is refused with its line number, and my program isn't
   analyzed.
7. My program is only refused for a fault that it has, on the line that I'm told.
8. Every verdict that I get for submitting is the one that my project's baseline gives at that moment.
   So a build with a new report or a new race keeps failing until I fix it or accept it.
9. The reports and races that I read for a submission are the ones that it was judged by, each once.
10. Rerunning a build when nothing has changed saves nothing more, and I'm never given back a
    submission of another program, commit or project.
11. Nobody else can see or change my programs, reports, races or baselines.
12. A program that an earlier release accepted is still accepted, with the same reports and races.

## Other rules

These are the ones that neither SPEC.md nor README.md gives.

### Programs

- Bytes that aren't UTF-8 are allowed in comments. A line ends with LF, CR LF or CR.
- Outside a comment, a byte order mark counts as a space, wherever it is and however many there are.
  It ends no line and no comment.
- An access is on the line of its `read` or `write`. One that's followed by a keyword, as in
  `read mask`, is `bad_syntax`, as `call mask` is.
- A function that's only entered with interrupts masked isn't reported, even if it then unmasks them.
  The functions that it calls after the unmask can be, and its accesses after the unmask can race.
- A recursive call is taken to return, so what follows it is reached.
- The two accesses of a race may be the same statement.

### Refusals

- A refusal names one fault, even if the program has several.
- A recursive function that unmasks its caller's mask is refused at that unmask's line, as
  `unbalanced_recursion`, even if it's only ever called masked. If a path runs out of masks on its way
  in, the refusal is `unmatched_unmask` instead, at the line where it does. That search gives up once
  a recursion has made about 32 calls on the path with its caller's mask lifted.
- Masks may nest up to 1,000,000,000 deep, counted from the start of any one body, and so may
  unmasks. A mask that's never unmasked counts once for each path to it, so one in a large program can
  get it refused as `nested_too_deeply`, at the line of a call.
- Without recursion, if a handler or a function that nothing calls runs out of masks before its depth
  has passed 1,000,000,000, the refusal is never `nested_too_deeply`, however deep masks or unmasks go
  later or elsewhere. If it only runs out after that, the refusal may name either fault.

### Submissions

- A project exists once something is submitted to it.
- A submission that's given back keeps its place in the list. A rerun that can't be given one back is
  saved like any other submission, even if it still fails, and so gets 409 if the quota is full.
- After `checker_changed`, submitting the same program again saves a new submission.
- When a request to set or delete a baseline, or to delete a submission or a key, repeats an
  `idempotency-key` within a day, it gets the first reply and isn't done again.

### Limits and accounts

- A project's name is 1 to 100 ASCII letters, digits, `-` or `_`, and a commit is 1 to 200 bytes.
- A program may be 4 MiB, and gets its verdict within a few seconds, however many races it has. A
  larger one gets 413 `too_large`.
- A page of the list has 50 submissions, unless `limit` asks for 1 to 200.
- A member may keep 10,000 submissions, 1 GiB of source and 100 keys. Past those, a new one gets 409,
  and nothing old is dropped.
- A build script's key may move the baseline and delete submissions, so whoever can edit the script can
  make a failing build pass.
- A key goes on working after its member logs out.
- Deleting an account closes it at once, along with its keys. What it submitted is then deleted in the
  background.
