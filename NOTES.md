# Notes

## Open questions about the spec

None.

## What must always hold

1. Every report shows me a real call path from each of its two handlers to the function.
2. Interrupts are unmasked where the lower-priority path reaches the function, so a function that is
   reached only with interrupts masked is never reported.
3. A handler is never said to preempt itself, or a handler of equal or higher priority.
4. If one handler can reach a function unmasked, and a higher-priority one can reach it too, I'm told.
5. An unmask with no matching mask before it is refused with its line number, and my program isn't
   analyzed.
6. A build with a new report or a new race keeps failing until I fix it or accept it.
7. Nobody else can see or change my programs, reports, races or baselines.
8. My program is only refused for a fault that it has, on the line that I'm told.
9. The reports and races that I read for a submission are the ones that it was judged by, each once.
10. I'm told of every race, and each one that I'm shown is real: both paths lead to conflicting
    accesses, and the handler of strictly lower priority is unmasked at its access.
11. A program that was accepted before variables were added is still accepted, with the same reports.
12. Rerunning a build when nothing has changed saves nothing more.
13. I'm never given back a submission of another program, commit or project.
14. Every verdict that I get for submitting is the one that my project's baseline gives at that moment.
15. A program that an earlier release accepted is still accepted, with the same reports and races.

## Other rules

- A larger number is a higher priority.
- A function that's only entered with interrupts masked isn't reported, even if it then unmasks them.
  The functions that it calls after the unmask can be, and its accesses after the unmask can race.
- A report names the lowest-priority handler that reaches the function unmasked, and the
  highest-priority one that reaches it at all. A tie goes to the one that's first in the source.
  Each path is a shortest one, and reports come in the order of the source.
- A mask in the higher-priority handler doesn't stop a report, since the lower one may already be
  inside the function.
- A recursive call is taken to return, so what follows it is reached.
- A recursive function that unmasks its caller's mask is refused at that unmask's line, as
  `unbalanced_recursion`, even if it's only ever called masked. If a path runs out of masks on its way
  in, the refusal is `unmatched_unmask` instead, at the line where it does. That search gives up once
  a recursion has made about 32 calls on the path with its caller's mask lifted.
- A helper that nothing calls, such as an unused `unlock`, is refused for an unmask with no mask.
- A refusal names one fault, even if the program has several.
- Masks may nest up to 1,000,000,000 deep, counted from the start of any one body, and so may
  unmasks. A mask that's never unmasked counts once for each path to it, so one in a large program can
  get it refused as `nested_too_deeply`, at the line of a call.
- Without recursion, if a handler or a function that nothing calls runs out of masks before its depth
  has passed 1,000,000,000, the refusal is never `nested_too_deeply`, however deep masks or unmasks go
  later or elsewhere. If it only runs out after that, the refusal may name either fault.
- An access races if a handler can reach it with interrupts unmasked at the access itself, and one of
  strictly higher priority can reach an access to the same variable, masked or not, where at least one
  of the two is a write. They may be the same statement.
- One race is listed for each variable, body and kind of access: the first there that races. They come
  in the order of the source.
- A race names the lowest-priority handler that reaches its access unmasked. It also names the
  highest-priority one that reaches a conflicting access, and the first of those in the source that
  this one reaches. A tie between handlers goes to the first in the source, and each path is a
  shortest one.
- An access is on the line of its `read` or `write`. One that's followed by a keyword, as in
  `read mask`, is `bad_syntax`, as `call mask` is.
- Bytes that aren't UTF-8 are allowed in comments. A line ends with LF, CR LF or CR.
- Outside a comment, a byte order mark counts as a space, wherever it is and however many there are.
  It ends no line and no comment.
- A project exists once something is submitted to it. With no baseline, every report and every race is
  new.
- What's new is judged against the project's baseline, which is a submission that someone chose, and
  never against the previous submission. A baseline accepts its submission's reports and races.
- A function has one report, which is new only if the baseline has none for a function of that name,
  whichever handlers now reach it.
- A race is new unless the baseline has one with the same variable name, the same name of the
  preempted body and the same kind of preempted access.
- A submission that was saved before variables were added has no races.
- A submission's verdict is fixed when it's made, and doesn't change with the baseline.
- A rerun has the same project, commit and program, byte for byte, as a submission that the member
  still has, whenever that was saved. One with no commit is never a rerun.
- A rerun gets 200 and the newest such submission that has the reports and races that it would have,
  with the same ones new. That keeps its place in the list, and still names the baseline that it was
  judged by. If there's none, the rerun is saved like any other submission, or gets 409 if the quota is
  full. That includes a build that still fails, but for other reports or races.
- An `idempotency-key` header makes no difference to `POST /submissions`, whenever its key was used
  before. When a request to set or delete a baseline, or to delete a submission or a key, repeats one
  within a day, it gets the first reply and isn't done again.
- Reports and races are worked out again from the saved source. If a later release would report other
  functions than the submission was judged by, asking for its reports gets 409 `checker_changed`. So
  does asking for its races, if it would find other races. Submitting it again then saves a new one.
- An accepted report or race that's fixed and then comes back isn't new, unless the baseline moved in
  between. README.md's step for the main branch moves it after each passing build.
- A build script's key may move the baseline and delete submissions, so whoever can edit the script can
  make a failing build pass.
- A baseline has to be a submission to the same project, which can't be deleted while it's the baseline.
- A project's name is 1 to 100 ASCII letters, digits, `-` or `_`, and a commit is 1 to 200 bytes.
- A program may be 4 MiB, and gets its verdict within a few seconds, however many races it has.
- A member may keep 10,000 submissions, 1 GiB of source and 100 keys. Past those, a new one gets 409,
  and nothing old is dropped. Getting a submission back uses no quota.
- Anyone who can reach the server may sign up.
- Deleting an account closes it at once, and what it submitted is then deleted in the background.
- What's deleted can stay in the server's files for a day. It stays in any backup that has it, and a
  restore brings it back.
- Damaged data isn't repaired, and a request that needs it gets 500 `damaged`. A damaged program can't
  be deleted, and can keep all of its account's programs in the files after the account is deleted,
  with no limit on how long. README.md has the rest.
