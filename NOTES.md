# Notes

## Open questions about the spec

- **Should a function that lifts its caller's mask be reported?** A mask carries across calls and
  returns, so that helpers such as `lock` and `unlock` work. A function can therefore be entered
  with interrupts masked, unmask them, and be preempted in the rest of its body. The spec says that
  a function that is reached only with interrupts masked is never reported, so it isn't. The
  functions that it calls after the unmask are.
- **Should a recursive function be allowed to lift its caller's mask?** `f { unmask mask call f }`
  has no unmatched unmask if it's only called masked, so the spec gives no reason to refuse it. It's
  refused all the same, as `unbalanced_recursion`, since the analysis takes a recursive function to
  need no mask from its caller.
- **Is a report new when another handler starts to reach a function that's already reported?** The
  spec speaks of per-function reports, so there is one report for each function, and it's new only
  if the baseline has none for a function of that name.
- **New since when?** Since the project's baseline, which is a submission that someone chose. It
  isn't the previous submission, or running a failed build again would make it pass.
- **Should a build script's key be able to accept reports?** It can, so that a script can move the
  baseline after each passing build. So anyone who can edit the script can make a failing build pass,
  and can delete past submissions.
- **Should a helper that nothing calls be refused for its unmask?** It is, so a program that keeps an
  unused `unlock` is refused, though no handler can reach it.
- **Should masks be allowed to nest to any depth?** A mask that's never unmasked counts once for each
  path to it, so one in a program of 1,000 functions can pass the limit below. The spec doesn't forbid
  that program, but it's refused as `nested_too_deeply`, at the line of a call.
- **Which priority is higher?** The larger number. Some chips count the other way.

## What must always hold

1. Every report shows me a real call path from each of its two handlers to the function.
2. Interrupts are unmasked where the lower-priority path reaches the function, so a function that is
   reached only with interrupts masked is never reported.
3. A handler is never said to preempt itself, or a handler of equal or higher priority.
4. If one handler can reach a function unmasked, and a higher-priority one can reach it too, I'm told.
5. An unmask with no matching mask before it is refused with its line number, and my program isn't
   analyzed.
6. A build with a new report keeps failing until I fix it or accept it.
7. Nobody else can see or change my programs, reports or baselines.
8. My program is only refused for a fault that it has, on the line that I'm told.
9. The reports that I read for a submission are the ones that it was judged by, each once.

## Other rules

- A report names the lowest-priority handler that reaches the function unmasked, and the
  highest-priority one that reaches it at all. A tie goes to the one that's first in the source.
  Each path is a shortest one, and reports come in the order of the source.
- A mask in the higher-priority handler doesn't stop a report, since the lower one may already be
  inside the function.
- A recursive call is taken to return, so what follows it is reached.
- A recursive function that unmasks its caller's mask is refused at that unmask's line, as
  `unbalanced_recursion`. If a path runs out of masks on its way in, the refusal is
  `unmatched_unmask` instead, at the line where it does. That search gives up once a recursion has
  made about 32 calls on the path with its caller's mask lifted.
- A refusal names one fault, even if the program has several.
- Masks may nest up to 1,000,000,000 deep, counted from the start of any one body, and so may
  unmasks. If it's only unmasks that pass that limit, and a path runs out of masks, the refusal is
  `unmatched_unmask`.
- Bytes that aren't UTF-8 are allowed in comments, and a byte order mark is ignored. A line ends
  with LF, CR LF or CR.
- A project exists once something is submitted to it. With no baseline, every report is new.
- A submission's verdict is fixed when it's made, and doesn't change with the baseline.
- Reports are worked out again from the saved source. If a later release would report other functions
  than the submission was judged by, asking for its reports gets 409 `checker_changed`.
- An accepted report that's fixed and then comes back isn't new, unless the baseline moved in between.
  A key may move the baseline, so a script can do that after each passing build of the main branch.
- A baseline has to be a submission to the same project, which can't be deleted while it's the baseline.
- A project's name is 1 to 100 ASCII letters, digits, `-` or `_`, and a commit is 1 to 200 bytes.
- A program may be 4 MiB. A member may keep 10,000 submissions, 1 GiB of source and 100 keys. Past
  those, a new one gets 409, and nothing old is dropped.
- Anyone who can reach the server may sign up. Deleting an account deletes all that it submitted.
