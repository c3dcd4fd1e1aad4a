# Handler Reentrancy Checker

An HTTP service that checks programs in a toy interrupt-handler language. SPEC.md describes it.
