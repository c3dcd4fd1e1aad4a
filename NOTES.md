# Notes

## Open questions about the spec

- **Should a function that lifts its caller's mask be reported?** A mask carries across calls and
  returns, so that helpers such as `lock` and `unlock` work. A function can therefore be entered
  with interrupts masked, unmask them, and be preempted in the rest of its body. The spec says that
  a function that is reached only with interrupts masked is never reported, so it isn't. The
  functions that it calls after the unmask are.
- **Is a report new when another handler starts to reach a function that's already reported?** The
  spec speaks of per-function reports, so there is one report for each function, and it's new only
  if the baseline has none for a function of that name.
- **New since when?** Since the project's baseline, which is a submission that someone chose. It
  isn't the previous submission, or running a failed build again would make it pass.
- **Which priority is higher?** The larger number. Some chips count the other way.

## What must always hold

1. Every report shows me a real call path from each of its two handlers to the function.
2. Interrupts are unmasked where the lower-priority path reaches the function, so a function that is
   reached only with interrupts masked is never reported.
3. A handler is never said to preempt itself, or a handler of equal or higher priority.
4. If one handler can reach a function unmasked, and a higher-priority one can reach it too, I'm told.
5. An unmask with no matching mask before it is refused with its line number, and my program isn't
   analyzed.
6. A build with a new report keeps failing until I fix it or accept it.
7. Nobody else can see or change my programs, reports or baselines.
