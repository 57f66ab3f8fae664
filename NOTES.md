# Notes
## Rules that must always hold
1. My bytes are called durable exactly when their line was flushed after I last stored them, and a fence followed.
2. An ordering passes exactly when no write-back timing can leave my flag's commit in memory without my data's last store.
3. A guard reports nothing exactly when, all the time it stands, its data is durable whenever its flag may be set.
4. Every byte that fails a check is reported, with the right cause: a missing flush, a missing fence or a late flush.
5. A flush is called redundant only for lines that I can leave out of it without making anything less durable. Its other lines may still need it.
6. Neighboring bytes with the same interval are kept as one range, so the shadow state doesn't grow with the size of a store.
7. A call that's refused changes nothing.
8. Guards never change what's durable, the intervals, the range count, or what other checks and flushes report.
9. Declaring scratch only leaves those bytes out of the end of the run. Checks and guards judge them like any others, and nothing that's reported of any other byte changes.
10. A program that imports the package can be proved and released, with no extra step or option.

## Other rules
### Memory
- If memory ends inside a line, its last line is short.
- An empty span is accepted anywhere up to the end of memory, except as a flag. Its store, clear or flush only counts as a step, a guard with it as data never reports, and as scratch it does nothing.
- If bytes are stored again before they're durable, their interval still starts with the earlier store.
- An interval has no `by_fence` until its bytes are durable. So `intervals` can list two neighbors that look alike, when one waits for a flush and the other only for a fence.
- A flush is judged only when it's made. It isn't reported later if a store cancels it, even if its bytes are flushed again before the fence.
- An extra fence is never reported.

### Orderings
- `check_order` ignores a flag's bytes that were never stored to.
- Data that's written again after its flag fails the ordering. Once it's durable again, the cause is given as a late flush.

### Guards
- A commit's data is reported as a missing flush or a missing fence, and never as a late flush.
- An overwrite names just the data bytes written, and its cause goes by the state just before the store. So a clear of both the data and a set flag is an overwrite while the flag is set.
- Each guard believes its own declaration of whether its flag is set, even if another guard on that flag disagrees.
- Scratch may overlap a guard's data or flag, whichever is declared first.
