# Notes
## Open questions
- **Are two stores to one line kept in order?** SPEC.md doesn't say whether a write-back is atomic. We assume that it can tear at any byte, so data needs its flush and fence even if it shares a line with its flag. That may raise a false alarm for a machine whose lines are atomic, but it hides no bug.
- **Which store to a flag is the commit?** The checker sees addresses and not values, so we take the first store since the flag was last durable. A call that marks a store as the commit would settle both of these:
  - **It can miss a bug.** Firmware stores an entry and its flag under one fence, stores the flag again, and only then checks. That passes, which is right if the first store cleared the flag, and wrong if it set it. So each commit needs its own check.
  - **It can raise a false alarm.** A counter that commits twice without becoming durable in between is reported, even if its first value was harmless. So is a wide flag of which the commit rewrites only some bytes.
- **Should an ordering go on holding after its check?** We judge it once, when it's checked. So a run is called safe if it overwrites an entry while the old flag is still set, or sets and checks a flag before it writes the entry at all. The alternative is to report any store to checked data until its flag has been stored to again and made durable. That would wrongly report a ring whose slots are freed through some other word.
- **Is a flush redundant if its bytes are stored and flushed again before the fence?** Both are accepted, since each had a store waiting when it was made, though the first could be deleted. The alternative is to report it at the second flush, which means remembering each flush until its fence.

## Rules that must always hold
1. My bytes are called durable only once their line was flushed after I stored them, and a fence followed. From then on they are.
2. If I write bytes again, they aren't durable until they get a new flush and fence.
3. An ordering passes only if no write-back timing can leave my flag's commit in memory without my data's last store. If none can, it passes.
4. Every byte that fails a check is reported, with the right cause: a missing flush, a missing fence or a late flush.
5. A flush is called redundant only for lines that I can leave out of it without making anything less durable. Its other lines may still need it.
6. Neighboring bytes with the same interval are kept as one range, so the shadow state doesn't grow with the size of a store.
7. A call that's refused changes nothing.

## Other rules
- Data that was never stored to passes any check, since memory starts out durable.
- A flag's bytes that were never stored to are ignored. Its other bytes all count, however old their stores are, so a flag should span only what its commit writes.
- Data that's written again after its flag fails the ordering. Once it's durable again, the cause is given as a late flush.
- If bytes are stored again before they're durable, their interval still starts with the earlier store.
- A flush is judged when it's made. It isn't reported later if a store cancels it.
- An empty span is accepted anywhere up to the end of memory. Its store or flush counts as a step, and does nothing else.
- If memory ends inside a line, its last line is short.
- Within one call, neighboring bytes with the same problem make one finding. Each check reports for itself, so the same bytes may be reported again by a later one, or by `finish` under the mark "end of run".
- Bytes that wait only for a fence have a different interval from those that still need a flush, since theirs ends at the next fence. So `intervals` lists such neighbors apart, though neither has a `by_fence` yet.
- An extra fence is never reported.
