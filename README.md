# persistorder
A Stet package that watches stores, flushes and fences to simulated persistent memory, and reports data that might not be durable when its commit flag is. One run covers every write-back timing, so there's no need to try crashes one at a time.

Add it with `stet add PATH/TO/THIS/FOLDER local/persistorder`. Then tell a `Checker` what your firmware does to memory:

```stet
import local/persistorder { Checker, Span }

fn main() -> u8 {
  var memory = Checker(4096)
  entry = Span(0, 96)  // 96 bytes at address 0.
  committed = Span(128, 1)

  memory.store(entry)
  memory.flush(entry)
  // The bug: memory.fence() belongs here.
  memory.store(committed)
  memory.flush(committed)
  memory.fence()
  memory.check_order(data: entry, flag: committed)

  report = memory.finish()
  Console.print("{report}")
  if report.is_safe() { 0 } else { 1 }
}
```
```text
step 5: late flush of 96 bytes at 0, so the flag at 128 may be durable first
```

demo/main.stet tries five versions of a cash machine's journal. To see it, run `stet build demo/main.stet -o tmp/demo && tmp/demo`.

## The machine
A stored byte may be written back at any moment, with or without the rest of its line. It's durable once its line has been flushed and a fence has followed, and until it's written again. Memory starts out durable. The checker follows addresses, and doesn't keep the values that you store.

| Call | What it does |
|-|-|
| `Checker(size, line_size: 64)` | Starts a run on up to 2^56 bytes. A line's size is a power of two. |
| `store(span)`, `flush(span)`, `fence()` | Record an operation. A flush covers every line that the span touches. |
| `check_order(data, flag)` | Requires the data's latest contents to have been durable before any byte of the flag could be. **Call it after each commit,** once all of its stores are made, and before the data or the flag is written again. |
| `check_durable(span)` | Requires the bytes to be durable now. |
| `mark(text)` | Labels the findings from here on. Each also has its step: the number of operations so far. |
| `finish()` | Requires all that was stored to be durable, and returns the report. `findings` has those so far. |
| `is_durable(span)`, `intervals(span)` | Say whether bytes are durable, and between which fences they might become so. They report nothing. |
| `range_count()` | Returns the size of the shadow state. |

Both checks also return whether they passed. A call fails with a `Misuse` if a span is outside memory, or if a flag overlaps its data or has never been stored to.

`check_order` judges one commit, and doesn't go on watching it. Before you reuse a slot, clear its flag. To check that this was durable in time, swap the spans: call `check_order(data: committed, flag: entry)` after storing the new entry and before setting the flag. The checker doesn't see values, so **it can't tell if you never cleared the flag.**

| Finding | Meaning |
|-|-|
| `missing_flush` | The bytes' line hasn't been flushed since they were last stored. |
| `missing_fence` | It has, but no fence has followed. |
| `late_flush` | The bytes are durable now, but weren't yet when the flag was stored. |
| `redundant_flush` | These lines had no store waiting for a flush. That wastes time, but the run is still safe. |

## Speed
Neighboring bytes with the same interval share one range of about 35 bytes, so a store's cost depends on how many ranges it meets and not on its size. A fence takes constant time. test/large.stet gave these times on one core, where a commit is seven operations and a check:

| Workload | Ranges | Time |
|-|-:|-:|
| 5,000,000 commits to a ring of 1,024 slots | 2,048 | 0.7 s |
| 5,000,000 commits to a growing journal | 10,000,000 | 0.8 s |
| 100,000 commits, each checked with all before it | 100,000 | 0.2 s |
| 1,000,000 scattered stores, each flushed and fenced | 2,000,000 | 0.9 s |

The last two slow down as the ranges multiply: ten times as many checked commits took 7 s, and ten times as many scattered stores 30 s.

Only the checks skip data that's durable. `is_durable`, `intervals` and `flush` read every range in their span, so asking `is_durable` about the whole journal after each of 100,000 commits took 13 s, where `check_durable` took 0.2 s.

## What's proved, and what's tested
These are proved of a real `Checker`, for any size of memory and line, after any list of calls, including refused ones. proved.stet states them against core/machine.stet, which describes the machine one byte at a time.
- Bytes are called durable exactly when each one's last store was followed by a flush of its line and then a fence.
- If an ordering passes, no write-back timing puts a byte of the flag's commit in memory before the data's last store. If it fails, some timing does (core/timing.stet).
- A check reports every byte that fails it, with the right cause, and no other byte.
- A flush is called redundant for exactly those of its lines that had no store waiting. Without it, their bytes would be just as durable at every later moment.
- `finish().is_safe()` is true exactly when every check passed and all of memory is durable at the end.

These are proved of each call to a `Checker`:
- It never loops forever. It never panics either, except in counting the steps, whose limit is 2^56.
- It's refused exactly when a size or a span is bad, or a flag overlaps its data or has never been stored to. Its `Misuse` names the right cause, and a refusal changes nothing.
- Each store, flush and fence counts as one step, even if its span is empty.
- Earlier findings are kept. Those that a check, a flush or `finish` adds are in order of address, are merged with neighbors that have the same problem, and have the call's step, mark and flag.
- The shadow state has one range, and one more for each byte whose interval differs from its neighbor's. Waiting for a flush and waiting for a fence count as different.
- `intervals` covers just the bytes that were stored to, and gives each the interval that the checks go by. They're in order of address, never overlap, and are split only where the shadow state is.

Where the proofs stop:
- They don't limit how long a call takes, or rule out running out of memory.
- They take the machine as it's described above, and a flag's commit to be each byte's first store since it was last durable. A commit that became durable and was overwritten before `check_order` isn't judged, and nor is a store that comes after the check. NOTES.md has these questions.
- They can't tell whether you told the checker of all that your firmware does.

Only tested: all printed text, and what keeps it fast, which is the sizes of its blocks and the summaries that let a check skip them. No test limits the times above, but one requires a repeated check of durable memory to take at most a third as long as the first. Another requires a long journal to take at most five times as long for each entry as a short one.

The tests also check the proved rules in two independent ways:
- Random runs are compared with a plain version, which reads the whole history again for each byte. Some have over 500 ranges, which fill several blocks.
- Every program of up to seven operations on a four-byte machine is compared with all of its write-back timings.
