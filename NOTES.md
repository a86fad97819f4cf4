# Notes

## Open questions about the spec
1. **Two wishes made apart.** The drives' clocks can't say which of two wishes is the later, if
   neither drive had heard of the other's. Both stand until someone records a new one. Meanwhile the
   recording is copied only where both allow, and removed only where both forbid, even if one of
   them is a withdrawal. Should a withdrawal win outright? It can't be undone, so here it doesn't.
2. **A copy is in a place that's no longer allowed, but the recording is still wanted elsewhere.**
   That copy stays, listed as an unfinished withdrawal, until one drive that may keep the recording
   has heard the wish and verified its own copy. Removing it at once would honor the wish sooner,
   but could destroy the recording. A full withdrawal never waits.
3. **Titles travel.** Every journal has every title, storyteller's name and wish, for good, even at
   places that may not keep the recording. If a title is itself sensitive, use a neutral one.
4. **Who confirms a withdrawal from only some places?** Here, the known holders at those places. A
   holder elsewhere that hasn't heard yet may still pass a copy to one of them, and the withdrawal is
   listed again as soon as that's known.
5. **Nobody signs a wish.** Whoever can write to a drive is trusted to speak for the storytellers.
6. **A wish whose only record is destroyed.** The drive is refused, but nothing can say what the lost
   entry was. After `--accept-damage`, the earlier wish stands again. That meeting changes no copy,
   but the next one may. Should it wait until each storyteller has been asked again? Here it doesn't.
7. **A drive that will never come back.** A withdrawal waits for it for good, and also for the old
   name of a drive whose label was damaged. Should someone be able to vouch that it's destroyed?
8. **Copies that the program can't see.** `get` saves wherever it's told to, even on a drive that
   mustn't keep the recording. A clone or a backup of a drive keeps its files, and restoring a whole
   backup forgets any wish that no other drive has heard. Should `get` refuse a drive's folder, and
   should a drive be tied to its disk, so that a clone or a restored one has to say so?
9. **A disk that fills before its `--space`.** A meeting stops copying to it at the first recording
   that won't fit, even if smaller ones would. If its journal can't grow, it can't meet, even for a
   withdrawal, until someone frees some room. Should the program keep room in reserve by itself?

## Rules that must always hold
1. My recording is never copied to a place that my latest known wishes forbid.
2. A copy is dropped to save space only when as many other copies as the project wants have just
   been read and found whole.
3. My withdrawal stays listed as unfinished until every known holder has confirmed it, and no drive
   gets a copy without becoming a known holder first.
4. A recording never changes: damaged bytes are never passed on as the recording.
5. Unless I withdraw it altogether, the last known copy of my recording is never removed.
6. What a journal has saved is never changed or lost, and drives that have met know the same things,
   whatever order they met in.
7. Pulling a drive out, or losing power, at any moment breaks none of these.

## Other rules
- A wish names its places, so a place that joins later gets nothing until a wish names it. A wish
  can only name a place that has a known drive, which catches misspellings.
- A drive's place never changes, even while it's carried to a meeting. To rehouse one for good, set
  its space to 0, hold meetings until it's empty, and set up a new drive.
- Places, titles and drives' names are matched without regard to case, or to how accents were typed.
- Copies are counted by drive. A copy counts if it was whole when last heard of, every standing wish
  allows it, and its drive isn't marked as lost. A place with no copy is preferred for the next one.
- When room is scarce, the recordings with the fewest copies go first.
- A spare copy stays until its drive is over its space, or has no room for a recording that's short
  of copies. A copy may be moved to another connected drive to make it spare.
- A recording whose wishes have all been lost is neither copied nor removed, and is listed with the
  unfinished withdrawals until a wish is recorded.
- A damaged copy stays until a whole one replaces it, or it's removed as any other copy would be.
- If two numbers of copies were set apart, the larger stands.
- A lost drive is never on the list to fetch, and a withdrawal waits for it indefinitely. It stops
  being lost when it's next connected.
- The list to fetch puts withdrawals first, then recordings that have only one copy, and then the
  drive with the most to do. It can't know of recordings that were added to a drive while it was away.
  Until the drives that are here have met, it takes a hopeful view of the room that they can make.
- Adding the same bytes again keeps the first title and storyteller, and can't change the wishes. If
  they were added on two drives apart, the title that sorts first is kept.
- An `add` that's interrupted may leave a recording listed with no copy, or as "untitled". Run it
  again, or withdraw it. An interrupted meeting may leave one untitled too, until the next.
- If a journal has a recording's title before its first holder, as older builds wrote them, an
  interrupted meeting may pass on just the title. A withdrawal made then has nobody to wait for yet.
- The file given to `add`, and one written by `get`, are outside the store. No withdrawal reaches
  them. `get` reads only from a drive where the recording is allowed, and won't replace a file.
- Files in recordings/ that aren't known recordings are counted in the report and left alone.
- A removal deletes the file, and doesn't overwrite its blocks.
- Don't clone a drive's folder to make another drive: use `join`. Two clones can't meet, and if
  they're used apart, one's confirmation would be taken for the other's.
- A journal that has lost entries, but has no bad line, needs no `--accept-damage` if another journal
  at the meeting begins with just the entries that it had, as when the two last met each other.
- On a drive with no readable tally, any bad line counts as damage, even a write that never finished.
- A command doesn't wait for a drive that another is using. It says that the drive is busy.
