# Reviews
## 2027-01-08, at ccacc4d
I found no wrong answer and no panic, but three ordinary workloads take minutes where seconds would do.

From a project that imports the package, I ran README.md's example and compared 40,000 random runs with a separate byte-by-byte model. They mixed every call, refusals, shared and nested guards, scratch, short last lines and addresses just under 2^56. All answers and printed findings agreed. I also tried the demo, extreme sizes, and a million each of scratch spans (aligned or overlapping), guards that come and go, and failed checks. Each of those took about a second at most.

### Bugs, worst first
Each runs on `Checker(1 << 56)`, built by `stet build`. C is a counter of 8 bytes at 0, and entry i is 64 bytes at 64 × i, from i = 1. To *persist* a span is to store it, flush it and fence.

1. **Checking a journal takes quadratic time if the firmware forgets its flush.**
   - Input: for each of 200,000 entries, store it, fence, persist C, and call `check_order(Span(64, 64 * i), C)`.
   - Right: one missing flush for each check and one at the end, in seconds. This is a workload from README.md's table, with the very mistake that the package is for. With the flush, it takes 0.9 s.
   - Seen: those 200,001 findings took 160 s. 100,000 entries took 36 s, where the table gives 0.2 s for correct firmware.
2. **Guards that share a counter take quadratic time, on correct firmware.**
   - Input: for each of 50,000 entries, persist it, call `guard(entry, C)`, and persist C.
   - Right: no findings, in seconds. README.md says to declare a guard for each entry, and that guards may share a flag. No earlier entry is written again. One guard over all the entries, dropped and declared wider at each commit, takes 0.1 s.
   - Seen: no findings, after 180 s. 10,000 entries took 5 s, and 20,000 took 25 s.
3. **Wiping a scratch buffer stays slow for the whole run if it was first filled a word at a time.**
   - Input: declare 65,536 bytes at 4096 as scratch. Make 2,000,000 commits, each of which persists entry 1, persists C and checks their order. Before each of the first 8,192, store the buffer's next 8 bytes. Before each later one, store the whole buffer.
   - Right: no findings, in seconds, since no wipe changes any interval. With one extra store of the whole buffer at the start, the run takes 0.3 s. README.md does say that a store pays for the ranges that it meets, but never flushing is just how scratch is meant to be used.
   - Seen: no findings, after 175 s.

### Known gaps, for the owner to decide
Each behaves as README.md or NOTES.md says, and could still hurt a user. E is 96 bytes at 0, and F is 1 byte at 128.
- **Checks and guards report scratch,** though its ticket says that no missing flush is reported for it. Declare 8 bytes at 1024 as scratch, store them, and call `check_durable` on all of memory: it reports a missing flush, and the run is unsafe. So does a guard on E with unflushed scratch inside it. This is NOTES.md's open question.
- **Scratch that covers a guard's flag hides a commit that can be lost.** Guard E with F, declare 64 bytes at 96 as scratch, persist E and store F without a flush: safe, with no findings.
- **A guard declared after a commit takes its flag to be clear.** Persist E, persist F, call `guard(E, F)` without `is_set`, and persist E again: safe.
- **A refused check leaves the run safe,** if its caller carries on. Store E, call `check_order(E, F)` too early, store F, flush both and fence: safe.
- **A commit of data that was never stored passes.** Guard E with F, and persist only F: safe.
- **`check_order` misjudges some commits,** which the ticket for guards chose to keep. It passes an entry that's rewritten under its old flag. It also passes this: store E, persist F, flush E, fence, persist F. And it fails a correct counter that commits twice before it's flushed.
- **A wide `flush` or `is_durable` takes quadratic time.** Flushing the whole journal after each of 200,000 entries took 196 s, and asking whether it's durable took 71 s.
