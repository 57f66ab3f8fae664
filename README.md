# persistorder
A Stet package that watches stores, flushes and fences to simulated persistent memory, and reports data that might not be durable when its commit flag is. One run covers every write-back timing, so there's no need to try crashes one at a time.

Add it with `stet add PATH/TO/THIS/FOLDER local/persistorder`. Declare a *guard* for each entry and the flag that commits it. Then tell the `Checker` what your firmware does to memory, and it judges every store:

```stet
import local/persistorder { Checker, Span }

fn main() -> u8 {
  var memory = Checker(4096)
  entry = Span(0, 96)  // 96 bytes at address 0.
  committed = Span(128, 1)
  memory.guard(data: entry, flag: committed)

  for _ in 0..2 {
    // Free the slot. A clear is a store that writes "not committed".
    memory.clear(committed)
    memory.flush(committed)
    // The bug: memory.fence() belongs here.

    // Write the entry, and then commit it.
    for bytes in [entry, committed] {
      memory.store(bytes)
      memory.flush(bytes)
      memory.fence()
    }
  }

  report = memory.finish()
  Console.print("{report}")
  if report.is_safe() { 0 } else { 1 }
}
```
```text
step 11: overwrite of 96 bytes at 0, before the clear of the flag at 128 is fenced
```

The first entry was fine, but a power cut while the second is written could leave a torn entry under the old flag.

Your project's first `stet prove` or `stet release` also proves the package's claims that it relies on, which takes about a minute.

demo/main.stet tries five ways to commit to a cash machine's journal, and four ways to reuse a slot. To see it, run `stet build demo/main.stet -o tmp/demo && tmp/demo`.

## Guards
A guard requires its data to be durable whenever its flag *may be set*. That's from a set until the flag has been cleared and all of its bytes are durable. After that, further clears leave it safely clear.
- A `clear` that covers the whole flag clears it. **Any other store that touches the flag sets it,** including a clear of only part.
- Each set is a commit, and data that isn't durable just after it is reported.
- Any other store or clear to the data is reported as an overwrite, if the flag may be set.
- A flag starts out clear, unless you pass `is_set: true`. If it's declared clear but isn't durable, that clear is still waiting. If it may be set, the data is judged at once.

Guards may share data or a flag, and one's flag may be another's data. Each reports for itself, in order of declaration.

## Scratch
If your firmware rebuilds a buffer at power-up and never flushes it, call `memory.declare_scratch(buffer)`. `finish` then reports no missing flush or fence for those bytes, and they don't make the run unsafe.
- It lasts for the rest of the run, and covers earlier stores too. Findings that were already made stay.
- It goes by the byte, so a finding is split around scratch. Spans may touch, overlap or repeat.
- **A check or a guard that covers scratch bytes still requires them to be durable,** and reports them. Otherwise it could pass a commit that a power cut tears. So leave scratch out of the spans that you check or guard.
- Flushes, `is_durable`, `intervals` and `range_count` treat scratch like any other bytes.

## The machine
A stored byte may be written back at any moment, with or without the rest of its line. It's durable once its line has been flushed and a fence has followed, and until it's written again. Memory starts out durable. The checker follows addresses, and doesn't keep the values that you store.

| Call | What it does |
|-|-|
| `Checker(size, line_size: 64)` | Starts a run on up to 2^56 bytes. A line's size is a power of two. |
| `guard(data, flag, is_set: false)` | Declares a guard, and returns a `Guard`. It stands until you pass that to `drop_guard`, and what it has found counts even then. |
| `store(span)`, `clear(span)`, `flush(span)`, `fence()` | Record an operation. Except to a guard, a clear is an ordinary store. A flush covers every line that the span touches. |
| `check_order(data, flag)` | Requires the data's latest contents to have been durable before any byte of the flag could be. **Call it after each commit,** once all of its stores are made, and before the data or the flag is written again. |
| `check_durable(span)` | Requires the bytes to be durable now. |
| `declare_scratch(span)` | Says that the bytes needn't survive a power cut. |
| `mark(text)` | Labels the findings from here on. Each also has its step: the number of operations so far. |
| `finish()` | Requires all that was stored to be durable, unless it's scratch, and returns the report. `findings` has those so far. |
| `is_durable(span)`, `intervals(span)` | Say whether bytes are durable, and between which fences they might become so. They report nothing. |
| `range_count()` | Returns the size of the shadow state. |

Both checks also return whether they passed. A call fails with a `Misuse` if a span is outside memory, or if a flag overlaps its data. So does a guard with an empty flag, a drop of a guard that isn't standing, and a `check_order` whose flag has never been stored to.

`check_order` judges one commit, and doesn't go on watching it. **It can't tell a set from a clear,** so it passes a slot that's rewritten under its old flag, and a bad commit whose flag became durable and was stored again before the check. A guard catches both.

| Finding | Meaning |
|-|-|
| `missing_flush` | The bytes' line hasn't been flushed since they were last stored. |
| `missing_fence` | It has, but no fence has followed. |
| `late_flush` | The bytes are durable now, but weren't yet when the flag was stored. |
| `redundant_flush` | These lines had no store waiting for a flush. That wastes time, but the run is still safe. |
| `overwrite_while_set` | A guard's data was written, and its flag hadn't been cleared since its last set. |
| `overwrite_before_flush` | It had been cleared, but some byte of it needed a flush. |
| `overwrite_before_fence` | It had been cleared and flushed, but no fence had followed. |

## Speed
Neighboring bytes with the same interval share one range of about 35 bytes, so no call's cost depends on the size of its span.
- A store or a flush pays for the ranges that it changes, and a check for the findings that it makes. They pass the other ranges in blocks, up to thousands at a time. A fence takes constant time.
- A store visits the guards whose data it writes, and each flag that it touches, however many guards share that flag. A commit also visits the flag's guards whose data hasn't been found durable since it was last written.
- Scratch adds nothing to a store's cost. Each different span is kept until `finish`, where it costs about as much as one store.

test/timed_workloads.stet gave these times on one core, where a commit is five to nine operations:

| Workload | Ranges | Time |
|-|-:|-:|
| 5,000,000 commits to a ring of 1,024 slots | 2,048 | 2.2 s |
| 5,000,000 commits to a growing journal | 10,000,000 | 2.3 s |
| 1,000,000 commits to a ring of 100,000 guarded slots | 400,000 | 2.8 s |
| 50,000 commits, each with a new guard on the same counter | 50,000 | 0.1 s |
| 200,000 stores to as many scratch spans | 400,000 | 0.2 s |
| 2,000,000 commits, each wiping a buffer that was filled a word at a time | 8,197 | 1.5 s |
| 100,000 commits, each checked with all before it | 100,000 | 0.1 s |
| 200,000 such commits, whose entries or counter are never flushed | 200,000 | 0.3 s |
| 1,000,000 scattered stores, each flushed and fenced | 2,000,000 | 2.0 s |

Wide calls and scattered stores slow down gradually as the ranges multiply. These can still be slow if you do them at every commit:
- `intervals` reads every range in its span, and `range_count` visits every block. `check_order` reads every range of its flag, and so does a guard whose clear isn't durable yet.
- `is_durable` passes the blocks of a growing journal, but reads each block that has been rewritten since a check last covered it.
- Flushing a buffer and storing it again with no fence between changes every range in it, and merges none.
- A store to data that many guards share visits them all, even if their flags are clear.

## What's proved, and what's tested
These are proved of a real `Checker`, for any size of memory and line, after any list of calls, including refused ones. proved.stet states them against core/machine.stet, which describes the machine one byte at a time, and core/guard_rules.stet, which follows one guard at a time.
- A guard reports nothing exactly when, all the time it stands, its data is durable whenever its flag may be set.
- `store`, `clear` and `guard` report only what the guards find, in the order that the guards were declared. The findings name just the bytes at fault, with the right cause and the guard's flag.
- Bytes are called durable exactly when each one's last store was followed by a flush of its line and then a fence.
- If `check_order` passes, no write-back timing puts a byte of the flag's commit in memory before the data's last store. If it fails, some timing does (core/timing.stet). Here the *commit* is each flag byte's first store since it was last durable, even if that was a clear.
- A check reports every byte that fails it, with the right cause, and no other byte.
- A flush is called redundant for exactly those of its lines that had no store waiting. If those lines were left out of it, their bytes would be just as durable at every later moment.
- `finish().is_safe()` is true exactly when no check or guard reported anything, and every byte that isn't scratch is durable at the end. **A check or a guard that was refused judges nothing,** so the run can still be called safe.
- `finish` reports every byte that's neither durable nor scratch, with the right cause, and no other byte.
- Declaring scratch changes nothing that's reported of any other byte, and nothing that a check, a flush or a guard reports (core/scratch_laws.stet).

These are proved of each call to a `Checker`:
- It never loops forever. It never panics either, except in counting the steps or the guards, whose limit is 2^56, or the entries in the guards' index, whose limit is 2^48.
- It's refused exactly when a size or a span is bad, a flag overlaps its data, a guard's flag is empty, `check_order`'s flag has never been stored to, or a dropped guard isn't standing. Its `Misuse` names the right cause, and a refusal changes nothing.
- Each store, clear, flush and fence counts as one step, even if its span is empty. Declaring or dropping a guard doesn't.
- Declaring scratch makes just those bytes scratch, and changes nothing else: not the step, the findings, the intervals or the range count.
- Guards change no byte's interval. So they don't change what's durable, the range count, or what checks and flushes report.
- Earlier findings are kept. Those that a check, a flush, one guard or `finish` adds are in order of address, and neighbors among them with the same problem are merged. Each has its call's step, the current mark ("end of run" for `finish`) and the flag that it was judged by, if any.
- Neighboring bytes with the same interval always share one range, and `range_count` counts those ranges. Bytes that wait for a flush don't share one with bytes that wait for a fence.
- `intervals` lists just those bytes of its span that were stored to, each with the interval that the checks go by. The list is in order of address, with one item for each range.

Where the proofs stop:
- They don't limit how long a call takes, or rule out running out of memory.
- They take the machine as it's described above.
- For `check_order`, they cover one commit. They say nothing of an earlier one that became durable and was overwritten, nor of a store that comes after the check.
- For a guard, they take "may be set" as it's defined above. That a power cut can't leave a set flag over torn data while the guard is silent is only tested, and only for a flag of one byte.
- They can't tell whether you told the checker of all that your firmware does, whether a flag really starts out as its guard declares, whether a clear really writes "not committed", or whether scratch is really rebuilt at power-up.

Printed text, speed and releasing a program that imports the package are only tested. slow/importer.sh proves and releases two new projects, one of which is the example above. It takes about six minutes, so `stet test --scripts` leaves it out. **Run it after changing the code or its proofs,** since it can fail when the package's own proof passes.

test/timed_workloads.stet allows five of its runs 15 s each. test/time_comparisons.stet tries about 200 kinds of firmware, right and wrong, and requires each commit to take at most five times as long in a run that's 16 times as long. There, one test requires a repeated check of durable memory to take at most a third as long as the first. Another requires a long journal to take at most five times as long for each entry as a short one. A third requires stores beside 100,000 guards to take at most 20 times as long as beside 100.

The tests also check the proved rules in two independent ways:
- Random runs are compared with a plain version, which reads the whole history again for each byte. Some have over 500 ranges, and in others guards come and go, many share a flag, or scratch is declared.
- On a four-byte machine with two bytes of data and a one-byte flag, every program of up to seven one-byte stores, one-line flushes and fences is compared with all of its write-back timings. That's repeated with a guard and clears, up to the guard's first finding.
