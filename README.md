# persistorder
This Stet package finds the missing flushes and fences in firmware that keeps data in persistent memory.

Such firmware writes some data, such as a journal entry, and then *commits* it by setting a *flag*. After a power cut, it believes any entry whose flag is set, so the entry has to reach memory first. You tell a `Checker` each store, flush and fence that your firmware makes, and it reports the data that might not be durable when its flag is. One run covers every moment at which the power could fail, so there's no need to try crashes one at a time.

## The machine
Memory is divided into *lines*, which have 64 bytes unless you choose another size. A stored byte may be written back to memory at any moment, with or without the rest of its line, so sharing a line with its flag is no help. It's only *durable*, which means certain to survive a power cut, once its line has been flushed and a fence has followed. It then stays durable until it's written again.

Memory starts out durable. The checker follows addresses, and doesn't keep the values that you store.

## Checking your firmware
Make a project, and add this package to it:

```sh
stet new journal tool empty
cd journal
stet add PATH/TO/THIS/FOLDER local/persistorder
```

Save this as src/main.stet. It declares a *guard*, which says that an entry is committed by a flag. It then uses the entry's slot twice, and forgets one fence.

```stet
import local/persistorder { Checker, Span }

fn main() -> u8 {
  var memory = Checker(4096)
  entry = Span(0, 96)  // 96 bytes at address 0.
  committed = Span(128, 1)
  memory.guard(data: entry, flag: committed)

  for _ in 0..2 {
    // Free the slot. A clear is a store that writes "not committed".
    memory.clear(committed)
    memory.flush(committed)
    // The bug: memory.fence() belongs here.

    // Write the entry, and then commit it.
    for bytes in [entry, committed] {
      memory.store(bytes)
      memory.flush(bytes)
      memory.fence()
    }
  }

  report = memory.finish()
  Console.print("{report}")
  if report.is_safe() { 0 } else { 1 }
}
```

`stet run src/main.stet` prints this, and exits with 1:

```text
step 11: overwrite of 96 bytes at 0, before the clear of the flag at 128 is fenced
```

The first entry was fine, but a power cut while the second is written could leave a torn entry under the old flag. With the fence put back, it prints `no findings`.

Your project's first `stet prove` or `stet release` also proves the package's claims that it relies on, which takes about a minute.

For a longer example, demo/main.stet tries five ways to commit to a cash machine's journal, and four ways to reuse a slot. To see it, run `stet build demo/main.stet -o tmp/demo && tmp/demo` in this folder.

## The calls
A `Span(at, size)` is the `size` bytes from address `at` on.

| Call | What it does |
|-|-|
| `Checker(size, line_size: 64)` | It starts a run on up to 2^56 bytes. A line's size has to be a power of two. |
| `store(span)`, `flush(span)`, `fence()` | Each records an operation. A flush covers every line that the span touches. |
| `clear(span)` | It records a store that writes "not committed". Except to a guard, that's an ordinary store. |
| `guard(data, flag, is_set: false)` | It declares a guard, which judges every store from then on, and returns a `Guard`. |
| `drop_guard(guard)` | It ends a guard. What that has found still counts. |
| `check_order(data, flag)` | It requires the data's latest contents to have been durable before any byte of the flag could be, and returns whether they were. **Call it after each commit,** once all of its stores are made, and before the data or the flag is written again. |
| `check_durable(span)` | It requires the bytes to be durable now, and returns whether they are. |
| `declare_scratch(span)` | It says that the bytes needn't survive a power cut. |
| `mark(text)` | It labels the findings from here on. Each also has its *step*, which is the number of operations so far. |
| `finish()` | It requires all that was stored to be durable, unless it's scratch, and returns the report. Before then, `findings` has what's been found so far. |
| `is_durable(span)`, `intervals(span)` | They say whether bytes are durable, and between which fences they might become so. They only read, and report nothing. |
| `range_count()` | It returns how many ranges the checker keeps. Neighboring bytes with the same interval share one. |

A call fails with a `Misuse` if a size is bad, a span is outside memory, or a flag overlaps its data. So does a guard with an empty flag, a drop of a guard that isn't standing, and a `check_order` whose flag has never been stored to.

Every finding but a redundant flush makes the run unsafe.

| Finding | What it means |
|-|-|
| `missing_flush` | The bytes' line hasn't been flushed since they were last stored. |
| `missing_fence` | It has, but no fence has followed. |
| `late_flush` | The bytes are durable now, but weren't yet when the flag was stored. |
| `redundant_flush` | These lines had no store waiting for a flush, which only wastes time. |
| `overwrite_while_set` | A guard's data was written, and its flag hadn't been cleared since its last set. |
| `overwrite_before_flush` | The flag had been cleared, but some byte of it needed a flush. |
| `overwrite_before_fence` | The flag had been cleared and flushed, but no fence had followed. |

### Guards
A guard requires its data to be durable whenever its flag *may be set*. That lasts from a set until the flag has been cleared and all of its bytes are durable. After that, further clears leave it safely clear.
- A `clear` that covers the whole flag clears it. **Any other store that touches the flag sets it.**
- Each set is a commit, and data that isn't durable just after it is reported.
- Any other store or clear to the data is reported as an overwrite, if the flag may be set.
- A flag starts out clear, unless you pass `is_set: true`. If it's declared clear but isn't durable yet, it may still be set. If it may be set when the guard is declared, the data is judged at once.

Guards may share data or a flag, and one's flag may be another's data. Each reports for itself, in order of declaration.

### Scratch
If your firmware rebuilds a buffer at power-up and never flushes it, call `memory.declare_scratch(buffer)`. `finish` then reports no missing flush or fence for those bytes.
- The declaration lasts for the rest of the run, and covers earlier stores too. Findings that were already made stay.
- It goes by the byte, so a finding is split around scratch. Spans may touch, overlap or repeat.
- Every call but `finish` treats scratch like any other bytes.

## Limits
The checker knows only what you tell it. It can't tell whether you recorded all that your firmware does, whether a clear really writes "not committed", or whether scratch is really rebuilt at power-up.

**A run can be called safe when it isn't:**
- If scratch covers a guard's flag, a commit that's never flushed goes unreported.
- A guard that's declared after a commit takes its flag to be clear, unless you pass `is_set: true`. It then lets the committed data be rewritten.
- A commit of data that was never stored passes, since memory starts out durable.
- `drop_guard` accepts a guard from another run if it has the same spans and the same place among the declarations. It then drops this run's guard. Runs that are set up by the same code always have such guards.
- A check or a guard that's refused judges nothing, so don't catch its `Misuse` and carry on.
- `check_order` judges one commit, and can't tell a set from a clear. So it passes a slot that's rewritten under its old flag, and a bad commit whose flag became durable and was stored again before the check. A guard catches both.

**Correct firmware can be called unsafe:**
- A guarded flag that's cleared in two halves is still set, since each of those clears sets it.
- `check_order` takes the commit to be each flag byte's first store since it was last durable. So it fails if a counter commits twice before it's durable, or if a clear at power-up isn't flushed. It also fails if the commit writes only part of a flag that was stored before, so a flag should span only what its commit writes.
- A check or a guard that covers scratch still requires it to be durable, since it could otherwise pass a commit that a power cut tears. So leave scratch out of the spans that you check or guard.

**A long run can fill memory, or be slow:**
- Each check reports its faults again, even if an earlier one did. So repeated wide checks can fill memory with findings.
- Wide calls and scattered stores slow down gradually as the ranges multiply. So do the commits under a guard on a large table, since each checks all of its data.
- `intervals` reads every range in its span, and `range_count` takes longer the more ranges there are. `check_order` reads every range of its flag, and so does a guard whose clear isn't durable yet.
- `is_durable` is quick over a growing journal, but reads the ranges that have been rewritten since a check last covered them.
- Flushing a buffer and storing it again with no fence between changes every range in it, and merges none.
- A store to data that many guards share visits them all, even if their flags are clear.

## Speed
A range takes about 35 bytes, however many addresses it has, so no call's cost depends on the size of its span.
- A store or a flush pays for the ranges that it changes, and a check for the findings that it makes. They pass the other ranges up to thousands at a time. A fence takes constant time.
- A store visits the guards whose data it writes, and each flag that it touches, however many guards share that flag. A commit also visits the flag's guards whose data hasn't been found durable since it was last written.
- Scratch adds nothing to a store's cost. Each different span is kept until `finish`, where it costs about as much as one store.

test/timed_workloads.stet gave these times on one core, where a commit is five to nine operations:

| Workload | Ranges | Time |
|-|-:|-:|
| 5,000,000 commits to a ring of 1,024 slots | 2,048 | 2.2 s |
| 5,000,000 commits to a growing journal | 10,000,000 | 2.3 s |
| 1,000,000 commits to a ring of 100,000 guarded slots | 400,000 | 2.8 s |
| 50,000 commits, each with a new guard on the same counter | 50,000 | 0.1 s |
| 200,000 stores to as many scratch spans | 400,000 | 0.2 s |
| 2,000,000 commits, each wiping a buffer that was filled a word at a time | 8,197 | 1.5 s |
| 100,000 commits, each checked with all before it | 100,000 | 0.1 s |
| 200,000 such commits, whose entries or counter are never flushed | 200,000 | 0.3 s |
| 1,000,000 scattered stores, each flushed and fenced | 2,000,000 | 2.0 s |

## What's proved, and what's tested
### Proved
These are proved of a real `Checker`, for any size of memory and line, after any list of calls, including refused ones:
- Bytes are called durable exactly when each one's last store was followed by a flush of its line and then a fence.
- A guard reports nothing exactly when, all the time it stands, its data is durable whenever its flag may be set.
- `store`, `clear` and `guard` report only what the guards find, in the order that the guards were declared. The findings name just the bytes at fault, with the right cause and the guard's flag.
- If `check_order` passes, no timing of the write-backs puts a byte of the flag's commit in memory before the data's last store. If it fails, some timing does. Here the commit is each flag byte's first store since it was last durable, even if that was a clear.
- A check reports every byte that fails it, with the right cause, and no other byte.
- A flush is called redundant for exactly those of its lines that had no store waiting. If those lines were left out of it, their bytes would be just as durable at every later moment.
- `finish` reports every byte that's neither durable nor scratch, with the right cause, and no other byte.
- A run is called safe exactly when no check or guard reported anything, and every byte that isn't scratch is durable at the end.
- Declaring scratch changes nothing that's reported of any other byte, and nothing that a check, a flush or a guard reports.

These are proved of each call:
- It never loops forever. It never panics either, except in counting the steps or the guards, whose limit is 2^56, or the entries in the guards' index, whose limit is 2^48.
- It's refused in exactly the cases that are listed under "The calls". Its `Misuse` names the right cause, and a refusal changes nothing.
- Each store, clear, flush and fence counts as one step, even if its span is empty. Declaring or dropping a guard doesn't.
- Declaring scratch makes just those bytes scratch, and changes nothing else.
- Guards change no byte's interval. So they don't change what's durable, the range count, or what checks and flushes report.
- Earlier findings are kept. Those that a check, a flush, one guard or `finish` adds are in order of address, and neighbors among them with the same problem are merged. Each has its call's step, the current mark ("end of run" for `finish`) and the flag that it was judged by, if any.
- Neighboring bytes with the same interval always share one range, and `range_count` counts those ranges. Bytes that wait for a flush don't share one with bytes that wait for a fence.
- `intervals` lists just those bytes of its span that were stored to, each with the interval that the checks go by. The list is in order of address, with one item for each range.

The proofs take the machine and "may be set" as they're described above, so the limits above still apply. They don't say how long a call takes, or rule out running out of memory.

### Only tested
- While a guard is silent, no power cut can leave a set flag over torn data. That's tested only for a flag of one byte.
- Findings and refusals are printed as they should be.
- Long runs stay fast. About 200 kinds of firmware, right and wrong, are timed in short runs and in long ones.
- The example above prints what's shown, and a program that imports the package can be proved and released.

The tests also check the proved rules in two independent ways. Random runs are compared with a plain version, which reads the whole history again for each byte. And on a machine of four bytes, every program of up to seven operations is compared with all the timings of its write-backs.

## Changing the package
Run `stet prove --thorough` and `stet test --thorough --scripts`. **After changing the code or its proofs, also run `sh slow/importer.sh`.** It proves and releases two new projects, which can fail when the package's own proof passes. It takes about six minutes, so `stet test` leaves it out.

| Where | What's there |
|-|-|
| NOTES.md | It has the rules that must always hold, and the finer ones that this page leaves out. |
| persistorder.stet | It has the calls and their claims. Their work is done in core/judging.stet, core/flushing.stet and core/checks.stet, and the claims' terms are in core/claim_terms.stet. |
| core/window.stet, core/shadow.stet | They keep each byte's interval, as merged ranges. |
| core/guards.stet | It keeps the standing guards, and finds those that have to judge a store. |
| proved.stet | It states the laws about whole runs, against the plain descriptions in core/machine.stet and core/guard_rules.stet. core/timing.stet and core/scratch_laws.stet have the laws about timings and scratch. |
| tests/ | It has the tests that see only what a user does, and the helpers that all tests share. |
| test/timed_workloads.stet | A long run whose result is known exactly belongs here. |
| test/time_comparisons.stet | A test that compares the times of two runs belongs here. |
