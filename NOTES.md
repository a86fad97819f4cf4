# Notes

## Open questions about the spec
1. **Two wishes made apart.** The drives' clocks can't say which of two wishes is the later, if
   neither drive had heard of the other's. Both stand until someone records a new one. Meanwhile the
   recording is copied only where both allow, and removed only where both forbid, even if one of
   them is a withdrawal. Should a withdrawal win outright? It can't be undone, so here it doesn't.
2. **A copy is in a place that's no longer allowed, but the recording is still wanted elsewhere.**
   That copy stays, listed as an unfinished withdrawal, until one drive that may keep the recording
   has heard the wish and verified its own copy. Removing it at once would honor the wish sooner,
   but could destroy the recording. A full withdrawal never waits.
3. **Titles travel.** Every journal has every title, storyteller's name and wish, for good, even at
   places that may not keep the recording. If a title is itself sensitive, use a neutral one.

## Rules that must always hold
1. My recording is never copied to a place that my latest known wishes forbid.
2. A copy is dropped to save space only when as many other copies as the project wants have just
   been read and found whole.
3. My withdrawal stays listed as unfinished until every known holder has confirmed it, and no drive
   gets a copy without becoming a known holder first.
4. A recording never changes: damaged bytes are never passed on as the recording.
5. Unless I withdraw it altogether, the last known copy of my recording is never removed.
6. What a journal has saved is never changed or lost, and drives that have met know the same things,
   whatever order they met in.
7. Pulling a drive out, or losing power, at any moment breaks none of these.
