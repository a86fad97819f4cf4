# Notes

## Rules that must always hold
A storyteller's limit counts as a wish in each of these, and `--nowhere` as withdrawing altogether.
A lost or retired drive is still a known drive, and a known holder of what it had.
1. My recording is never copied to a place that my latest known wishes forbid.
2. A copy is dropped to save space only when as many other copies as the project wants have just
   been read and found whole.
3. My withdrawal, from one place or from all, stays listed as unfinished until every known holder, at
   any place, has confirmed it. No drive gets a copy without becoming a known holder first.
4. A recording never changes: damaged bytes are never passed on as the recording.
5. Unless I withdraw it altogether, the last known copy of my recording is never removed, and no
   copy is removed on the strength of one that wasn't read after my wish was heard.
6. What a journal has saved is never changed or lost, and drives that have met know the same things,
   whatever order they met in.
7. Pulling a drive out, or losing power, at any moment breaks none of these.
8. A drive that knows my limit never copies a recording of mine outside it, wherever and whenever that
   recording was added.
9. My limit is shown as finished only when every known drive has heard it, and none is on record with
   a recording of mine outside it.
10. Unless I withdraw it altogether, no limit costs my recording its last copy.
11. Retiring a drive costs no recording a copy, and a retired drive's copies never count toward the
    number that the project wants.
12. Drives that have met agree on which drives are retired, whatever order they met in.
13. When `add` succeeds, the recording belongs to the storyteller who was named, so her limits reach it.
14. A drive that joins from one that knows my limit never takes a recording of mine outside it, even
    if the `join` failed.
15. Apart from the four losses that README.md says can't be seen, a journal that has lost my withdrawal
    is refused until it's mended or someone accepts the damage.

## Other rules
- Two wishes that were made apart both stand, until someone records a new one. Meanwhile the recording
  is copied only where both allow, and removed only where both forbid, even if one is a withdrawal.
- Limits that were made apart all stand too, and a lift among them is a limit that allows anywhere.
  Meanwhile a recording is copied only where all wishes and limits allow, and removed only where every
  wish, or every limit of one of its storytellers, forbids. Their line in the report waits for each
  drive to hear them all, and for a holder outside any one of them.
- While wishes or limits disagree, a recording's list of places shows what each wish and each limit
  would leave, joined by " OR ".
- Each new limit waits for every known drive, even if it's wider or the same. A drive hears it at any
  `meet` that knows of it, or by joining from a drive that does. The drive that it was recorded on, or
  that another joined from, still needs a `meet`. A lift that stands alone waits for nobody.
- A drive that's away and hasn't heard a storyteller's limits has one more withdrawal to confirm. To
  "Unfinished withdrawals", a limit adds only the holders at places that it leaves out.
- A recording that's left with no place, but isn't withdrawn, keeps its copies until a place is allowed.
- `add` is refused on a drive that any standing limit leaves out. Otherwise `add` and `allow` record
  the places as typed, and end with a line for each storyteller whose limits leave some of them out.
- A limit is shown under the name that was typed for it, or the first in order if several stand. The
  report sorts them without regard to case.
- "Wishes that disagree" has a recording just if its own wishes do, whatever a limit leaves of them.
- A wish that leaves out a place named by a wish that it replaces is a withdrawal from that place.
  One that only adds places, or repeats them, starts no wait, and ends one only by allowing that place
  again. A wish that was made apart from the withdrawal doesn't allow it again.
- A wish that replaces one that damage has destroyed is taken for a withdrawal, since it may be one.
- A holder that may keep the recording confirms at any meeting that knows of the wish, even one with
  `--accept-damage`. It reads its copy then, and confirms whatever it finds. Nothing is printed, apart
  from the usual warning if the copy is damaged. Any other holder confirms by giving its copy up.
- A forbidden copy of a recording that's still wanted stays until a drive that may keep it has heard
  the wishes and limits, even a lift, and then read its own copy and found it whole. To have just
  received one isn't enough. A full withdrawal never waits for that.
- "waiting for" names both kinds of holder in one sorted list, and the words after it are only about
  those that must give the recording up. `allow` names each kind on a line of its own.
- An awaited holder that's away is listed to "confirm", unless fetching it couldn't get that done: its
  copy is forbidden and still waits for a keeper, or the wishes disagree about its place and it has
  heard every withdrawal. Such a drive is still named in "waiting for".
- A holder that's listed to verify a recording's copy isn't also listed to confirm its withdrawal.
- A wish names its places, so a place that joins later gets nothing until a wish names it. A wish
  or a limit can only name a place that has a known drive, even a retired one, which catches
  misspellings.
- A drive's place never changes, even while it's carried to a meeting. To rehouse one for good, set
  its space to 0, hold meetings until it's empty, and set up a new drive.
- Places, titles, and the names of drives and storytellers are matched without regard to case, or to
  how accents were typed.
- Copies are counted by drive. A copy counts if it was whole when last heard of, every standing wish
  and limit allows it, and its drive isn't marked as lost. A place with no copy is preferred for the
  next one.
- When room is scarce, the recordings with the fewest copies go first.
- A spare copy stays until its drive is over its space, or has no room for a recording that's short
  of copies. A copy may be moved to another connected drive to make it spare.
- A recording whose wishes have all been lost isn't copied, is removed only for a limit, and is listed
  with the unfinished withdrawals until a wish is recorded.
- A damaged copy stays until a whole one replaces it, or it's removed as any other copy would be.
- If two numbers of copies were set apart, the larger stands.
- A lost drive is never on the list to fetch, and a withdrawal waits for it indefinitely. It stops
  being lost when it's connected with a drive that knows of the mark.
- Rules 3 and 9 wait for a retired drive for good, under the name "hall (lost)". So does each later
  limit, even if the drive had nothing of hers on record.
- Only a lost drive can be retired. It's then still lost, and marking it as lost again leaves it
  retired. It has no row under "Drives", `list` leaves it out of KEPT ON, and `join` may reuse its name.
- A drive stops being retired, and lost, when it's connected with a drive that knows it was retired.
  If it turned up where that wasn't known, it stays retired until then. If its name has been reused,
  the two drives share it, and are told apart by their ids.
- While drives that aren't retired share a name, whatever its case, `meet`, `status`, `list`, `allow`,
  `withdraw` and `limit` show each with its whole id, even in a refusal. "(lost)" and "(not whole)"
  follow the id. Drives are sorted by name as it was typed, with capitals first, and then by id.
- A name that's typed means the drive that isn't retired. If all that have the name are retired, it
  means the one that was heard of last. A retired drive can always be named by its id.
- The list to fetch puts withdrawals first, then recordings that have only one copy, and then the
  drive with the most to do. It can't know of recordings that were added to a drive while it was away.
  Until the drives that are here have met, it takes a hopeful view of the room that they can make.
- Adding the same bytes again keeps the first title and storyteller, and can't change the wishes. If
  they were added on two drives apart, the title that sorts first is shown, with its storyteller. They
  belong to both storytellers, and both limits bind them. Either one's `--nowhere` withdraws them
  altogether, as a `withdraw` does, so the other storyteller loses the last copy too.
- Adding known bytes under a storyteller that they don't belong to is refused, naming the one that
  `list` shows. If her limit leaves the drive out, that's the reason given. An untitled recording takes
  the name that's typed.
- An `add` that's interrupted may leave a recording listed with no copy, or as "untitled". Run it
  again, or withdraw it. An interrupted meeting may leave one untitled too, until the next.
- If a journal has a recording's title before its first holder, as older builds wrote them, an
  interrupted meeting may pass on just the title. A withdrawal made then has nobody to wait for yet.
- The file given to `add`, and one written by `get`, are outside the store. No withdrawal reaches
  them. `get` reads only from a drive where the recording is allowed, and won't replace a file or
  save inside that drive. It then names the places that every standing wish and limit allows.
- `add` refuses a folder, and records nothing.
- Files in recordings/ that aren't known recordings are counted in the report and left alone.
- A removal deletes the file, and doesn't overwrite its blocks.
- A `join` that's refused as busy sets up nothing. After one that fails or is cut short, the new drive
  is refused until the one that it joined from has recorded it, and has passed on all that it knows.
- Running `join` again finishes it, if the name, place and space are the same, even if another drive has
  taken that name meanwhile. If the drive already works, it's refused, and says which `meet` to run.
- Don't clone a drive's folder to make another drive: use `join`. Two clones can't meet, and if
  they're used apart, one's confirmation would be taken for the other's.
- A journal that has lost entries, but has no bad line, needs no `--accept-damage` if another journal
  at the meeting begins with just the entries that it had, as when the two last met each other.
- On a drive with no readable tally, any bad line counts as damage, even a write that never finished
  or damage that was accepted before. So do two seals in a row.
- A folder that joins again keeps its old tally, and is refused as having lost entries, until it has
  those entries together, meets a drive that begins with them, or the damage is accepted. `init` starts
  a new project, and ignores an old tally.
- A command doesn't wait for a drive that another is using. It says that the drive is busy.
