# Reviews
## 2027-01-08, at ccacc4d
I found no wrong answer and no panic, but three ordinary workloads take minutes where seconds would do.

From a project that imports the package, I ran README.md's example and compared 40,000 random runs with a separate byte-by-byte model. They mixed every call, refusals, shared and nested guards, scratch, short last lines and addresses just under 2^56. All answers and printed findings agreed. I also tried the demo, extreme sizes, and a million each of scratch spans (aligned or overlapping), guards that come and go, and failed checks. Each of those took about a second at most.

### Bugs, worst first
Each runs on `Checker(1 << 56)`, built by `stet build`. C is a counter of 8 bytes at 0, and entry i is 64 bytes at 64 × i, from i = 1. To *persist* a span is to store it, flush it and fence.

1. **Checking a journal takes quadratic time if the firmware forgets its flush.**
   - Input: for each of 200,000 entries, store it, fence, persist C, and call `check_order(Span(64, 64 * i), C)`.
   - Right: one missing flush for each check and one at the end, in seconds. This is a workload from README.md's table, with the very mistake that the package is for. With the flush, it takes 0.9 s.
   - Seen: those 200,001 findings took 160 s. 100,000 entries took 36 s, where the table gives 0.2 s for correct firmware.
2. **Guards that share a counter take quadratic time, on correct firmware.**
   - Input: for each of 50,000 entries, persist it, call `guard(entry, C)`, and persist C.
   - Right: no findings, in seconds. README.md says to declare a guard for each entry, and that guards may share a flag. No earlier entry is written again. One guard over all the entries, dropped and declared wider at each commit, takes 0.1 s.
   - Seen: no findings, after 180 s. 10,000 entries took 5 s, and 20,000 took 25 s.
3. **Wiping a scratch buffer stays slow for the whole run if it was first filled a word at a time.**
   - Input: declare 65,536 bytes at 4096 as scratch. Make 2,000,000 commits, each of which persists entry 1, persists C and checks their order. Before each of the first 8,192, store the buffer's next 8 bytes. Before each later one, store the whole buffer.
   - Right: no findings, in seconds, since no wipe changes any interval. With one extra store of the whole buffer at the start, the run takes 0.3 s. README.md does say that a store pays for the ranges that it meets, but never flushing is just how scratch is meant to be used.
   - Seen: no findings, after 175 s.

### Known gaps, for the owner to decide
Each behaves as README.md or NOTES.md says, and could still hurt a user. E is 96 bytes at 0, and F is 1 byte at 128.
- **Checks and guards report scratch,** though its ticket says that no missing flush is reported for it. Declare 8 bytes at 1024 as scratch, store them, and call `check_durable` on all of memory: it reports a missing flush, and the run is unsafe. So does a guard on E with unflushed scratch inside it. This is NOTES.md's open question.
- **Scratch that covers a guard's flag hides a commit that can be lost.** Guard E with F, declare 64 bytes at 96 as scratch, persist E and store F without a flush: safe, with no findings.
- **A guard declared after a commit takes its flag to be clear.** Persist E, persist F, call `guard(E, F)` without `is_set`, and persist E again: safe.
- **A refused check leaves the run safe,** if its caller carries on. Store E, call `check_order(E, F)` too early, store F, flush both and fence: safe.
- **A commit of data that was never stored passes.** Guard E with F, and persist only F: safe.
- **`check_order` misjudges some commits,** which the ticket for guards chose to keep. It passes an entry that's rewritten under its old flag. It also passes this: store E, persist F, flush E, fence, persist F. And it fails a correct counter that commits twice before it's flushed.
- **A wide `flush` or `is_durable` takes quadratic time.** Flushing the whole journal after each of 200,000 entries took 196 s, and asking whether it's durable took 71 s.

## 2027-01-08, at d099ec6
A second review of the same code, which looked where the first didn't. I found no wrong answer and no panic, but **a program that uses the package can't be released,** and three more workloads are slow. The first review's bugs and gaps still stand.

From projects that import the package, I tried:
- Building, testing, proving and releasing a user's program, with stet 20270105-b000e3838.
- Six random runs of over a million operations each, with about 200,000 ranges and lines of 1 to 256 bytes. Their checks, redundant flushes and endings beside scratch all agreed with a separate byte-by-byte model.
- 200,000 runs of guarded commits with random slips and flags of 2 to 4 bytes, against all that a power cut could leave. A cut could tear 76,157 of them, and the guard reported every one.
- A million each of guards that are chained, share their data, slide along a journal or are dropped in a shuffled order, and 2,000,000 nested scratch spans. Each took about 4 s at most.

### Bugs, worst first
Bugs 2 to 4 run on `Checker(1 << 56)`, built by `stet build`, and each time is from one run. C, entry i and *persist* are as in the first review.

1. **A program that uses the package can't be released, even README.md's example.**
   - Input: make a project by `stet new DIR tool`, and add the package as README.md says. Replace the starter's sources and tests with README.md's example, as src/main.stet. Run `stet release`.
   - Right: it writes out/main. SPEC.md asks for a package that other programs import, and `stet release` is how they're shipped.
   - Seen: it exits with 1 and builds nothing, saying `release: FAILED: the claim at deps/local.persistorder/core/guards.stet:61 isn't proved.` Its details name span_index.stet:46, with `owner = 9223372036854775808`. The user's `stet prove` fails in the same way, with or without `--thorough`, and running `stet prove deps` first doesn't help, though that passes.
   - It needs no guard. A `main` that only makes `Checker(4096)`, stores 8 bytes and prints `finish()` fails too, even with `--fresh`. That program is released with the package at 9979cb5, before guards, and fails at efe70ae, after them.
   - The package's own `stet prove --thorough` and `stet release` pass, as does a release of its demo, so they don't show this. The user's `stet build` and `stet test` work.
2. **Checking a journal takes quadratic time if the firmware forgets to flush its counter.** The first review's bug 1 is like it, but here every entry is durable.
   - Input: for each of 200,000 entries, persist it, store C, fence, and call `check_order(Span(64, 64 * i), C)`.
   - Right: one late flush for each check but the first, and a missing flush of C at the end, in seconds. With C's flush, it takes 1.2 s.
   - Seen: those 200,000 findings took 178 s. 50,000 entries took 10 s.
3. **With large lines, flushing a few bytes is slow, on correct firmware.**
   - Input: pass `line_size: 65536`. Append 1,000,000 records of 16 bytes, from address 65536. For each, persist its first 15 bytes, persist its last byte as the flag, and check their order.
   - Right: no findings, in seconds. The line size is allowed, and each flush has just one store waiting. README.md only warns of the ranges in a flush's span, which has one here. With lines of 64, it takes 0.4 s.
   - Seen: no findings, after 112 s. With lines of 4,096, it took 7 s.
4. **Watching `range_count` makes a long run nearly 50 times as slow.**
   - Input: for each of 5,000,000 entries, persist its first 56 bytes, persist its last 8 as the flag, check their order, and call `range_count()` to keep the largest size of the shadow state.
   - Right: a peak of 10,000,002, in seconds. README.md times a journal of this length, and doesn't list `range_count` among the slow calls. Without that call, it takes 1.5 s.
   - Seen: that peak, after 71 s.

### More known gaps, for the owner to decide
Each behaves as README.md or NOTES.md says, and could still hurt a user. E is 96 bytes at 0, F is 1 byte at 128, and W is 8 bytes at 128.
- **Repeated findings can fill memory.** Take the first review's bug 1, but store only 56 bytes of each entry. Every check then reports each earlier entry again. 10,000 entries made 50,015,000 findings and took 3.4 GB, which grows with the square of their number. A run that's killed for that gives no report.
- **Firmware that clears a flag a word at a time is called unsafe.** Guard E with W, persist E and persist W. Clear W as two halves, flush it and fence. Storing E is then an overwrite "while the flag at 128 is set". The ticket for guards chose this, but a 32-bit processor may have no other way to clear W.
- **`check_order` fails two more kinds of correct commit,** and blames a late flush of E. One clears F at power-up without a flush, and then persists E and F. The other persists all of W when it formats memory, persists E, and commits by persisting just W's low byte, with W as the flag.
- **A `Guard` from another run can drop this run's guard.** Guard E with F in each of two runs, and pass one's guard to the other's `drop_guard`. It's accepted, and persisting F and then E in that run is called safe. Runs that are set up by the same code always have matching guards.
- **One guard over a large table slows down as the table fills.** Guard 5,000,000 entries with C. Then 5,000,000 times, clear C, flush it, fence, persist a random entry and persist C. That took 165 s, and 1,000,000 took 17 s. README.md gives such a warning only for checks and scattered stores.
