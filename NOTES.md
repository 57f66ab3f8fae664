# Notes
## Open questions
None.

## Rules that must always hold
1. My bytes are called durable only once their line was flushed after I stored them, and a fence followed. From then on they are.
2. If I write bytes again, they aren't durable until they get a new flush and fence.
3. An ordering passes only if no write-back timing can leave my flag's commit in memory without my data's last store. If none can, it passes.
4. Every byte that fails a check is reported, with the right cause: a missing flush, a missing fence or a late flush.
5. A flush is called redundant only for lines that I can leave out of it without making anything less durable. Its other lines may still need it.
6. Neighboring bytes with the same interval are kept as one range, so the shadow state doesn't grow with the size of a store.
7. A call that's refused changes nothing.
8. A guard reports nothing exactly when, all the time it stands, its data is durable whenever its flag may be set.
9. Guards never change what's durable, the intervals, the range count, or what other checks and flushes report.
10. Declaring scratch never changes what's reported of any other byte.
11. Checks and guards judge scratch bytes like any others. Only the end of the run leaves them out.
12. A program that imports the package can be proved and released, with no extra step or option.

## Other rules
- A line can tear at any byte, so data needs its flush and fence even if it shares a line with its flag.
- `check_order` judges one commit, once, and takes it to be the flag's first store since it was last durable. It can't tell a set from a clear. So it passes a bad commit whose flag became durable and was stored again before the check, and a slot that's rewritten under its old flag. It fails a counter that commits twice without becoming durable in between.
- Asking whether bytes are durable is read-only.
- Data that was never stored to passes any check, since memory starts out durable.
- `check_order` ignores a flag's bytes that were never stored to. Its other bytes all count, however old their stores are, so a flag should span only what its commit writes.
- Data that's written again after its flag fails the ordering. Once it's durable again, the cause is given as a late flush.
- If bytes are stored again before they're durable, their interval still starts with the earlier store.
- A flush is judged only when it's made. It isn't reported later if a store cancels it, even if its bytes are flushed again before the fence.
- An empty span is accepted anywhere up to the end of memory. Its store, clear or flush counts as a step, and does nothing else.
- If memory ends inside a line, its last line is short.
- Within one call, neighboring bytes with the same problem make one finding. Each check and each guard reports for itself, so the same bytes may be reported again by a later one, or by `finish` under the mark "end of run".
- Bytes that wait only for a fence have a different interval from those that still need a flush, since theirs ends at the next fence. So `intervals` lists such neighbors apart, though neither has a `by_fence` yet.
- An extra fence is never reported.

### Guards
README.md has the main rules.
- A guard with empty data is accepted, and never reports.
- A guard is known by its spans and its place among the run's declarations, so dropping one from another run is refused unless all of those match.
- Two clears that each cover half of a flag both set it.
- A commit's data is reported as a missing flush or a missing fence, and never as a late flush.
- An overwrite names just the data bytes written, and its cause goes by the state just before the store. So a clear of both the data and a set flag is an overwrite while the flag is set.
- A guard's findings have its flag, and the step and mark of the offending call. They all make the run unsafe.
- Each guard believes its own declaration of whether its flag is set, even if another guard on that flag disagrees.

### Scratch
README.md has the main rules.
- An empty scratch span does nothing.
- Scratch may overlap a guard's data or flag, whichever is declared first.
