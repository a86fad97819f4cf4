# Notes

## Rules that must always hold
A storyteller's limit counts as a wish in each of these, and `--nowhere` as withdrawing altogether.
A lost or retired drive is still a known drive, and a known holder of what it had.
1. No drive copies my recording to a place that the latest wishes it knows of forbid, wherever and
   whenever the recording was added. That goes too for a drive that joins from one that knows them,
   even if the `join` failed. README.md says what to do about an older build's failed `join`.
2. When `add` succeeds, the recording belongs to the storyteller who was named, so her limits reach it.
3. My withdrawal, from one place or from all, stays listed as unfinished until every known holder, at
   any place, has confirmed it. No drive gets a copy without becoming a known holder first.
4. My limit is shown as finished only when every known drive has heard it, and none is on record with
   a recording of mine outside it.
5. A copy is dropped to save space only when as many other copies as the project wants have just
   been read and found whole.
6. Unless I withdraw it altogether, the last known copy of my recording is never removed, and no
   copy is removed on the strength of one that wasn't read after my wish was heard.
7. Retiring a drive costs no recording a copy, and a retired drive's copies never count toward the
   number that the project wants.
8. A recording never changes: damaged bytes are never passed on as the recording.
9. What a journal has saved is never changed or lost, and drives that have met know the same things,
   such as which drives are retired, whatever order they met in.
10. Apart from the four losses that README.md says can't be seen, a journal that has lost my withdrawal
    is refused until it's mended or someone accepts the damage.
11. Pulling a drive out, or losing power, at any moment breaks none of these.

## Other rules
A bug's number is the one that it has under "Known bugs and gaps" in README.md.

### Wishes and limits
- Wishes or limits that were made apart all stand until someone records a new one, even if one is a
  withdrawal. A lift among them allows anywhere. Meanwhile a recording is copied only where all of them
  allow, and removed only where every wish, or every limit of one of its storytellers, forbids.
- While they disagree, a recording's list of places shows what each wish and each limit would leave,
  joined by " OR ". It's under "Wishes that disagree" just if its own wishes do.
- A wish names its places, so a place that joins later gets nothing until a wish names it. A wish or a
  limit can only name a place that has a known drive, even a retired one, which catches misspellings.
- `add` is refused on a drive that any standing limit leaves out. Otherwise `add` and `allow` record
  the places as typed, and end with a line for each storyteller whose limits leave some of them out.
- Each new limit waits for every known drive, even if it's wider or the same. The drive that it was
  recorded on, or that another joined from, still needs a `meet`. A lift that stands alone waits for
  nobody. Limits that were made apart wait for each drive to hear them all, and for a holder outside
  any one of them.
- A limit is shown under the name that was typed for it, or the first in order if several stand. The
  report sorts them without regard to case.

### Withdrawals
- A wish that only adds places, or repeats them, starts no wait, and ends one only by allowing the
  withdrawn place again. A wish that was made apart from the withdrawal doesn't allow it again.
- A holder that may keep the recording confirms at any meeting that knows of the wish, even one with
  `--accept-damage`, and whatever it finds on reading its copy. Nothing is printed, apart from the usual
  warning if the copy is damaged. Any other holder confirms by giving its copy up.
- A forbidden copy of a recording that's still wanted stays until a drive that may keep it has heard
  the wishes and limits, even a lift, and then read its own copy and found it whole. To have just
  received one isn't enough. A full withdrawal never waits for that.
- "waiting for" names both kinds of holder in one sorted list, and the words after it are only about
  those that must give the recording up. `allow` names each kind on a line of its own.
- To "Unfinished withdrawals", a limit adds only the holders at places that it leaves out.

### Copies and room
- A copy counts if it was whole when last heard of, every standing wish and limit allows it, and its
  drive isn't marked as lost. If two numbers of copies were set apart, the larger stands.
- A place with no copy is preferred for the next one, except when a copy is moved (bug 5).
- When room is scarce, the recordings with the fewest copies go first, except that room which the same
  meeting is about to free can be overlooked (bug 3).
- A spare copy stays until its drive is over its space, or has no room for a recording that's short
  of copies (but see bug 3). A copy may be moved to another connected drive to make it spare.
- A damaged copy stays until a whole one replaces it, or it's removed as any other copy would be.
- Files in recordings/ that aren't known recordings are counted in the report and left alone.
- A removal deletes the file, and doesn't overwrite its blocks.

### The list to fetch
- It puts withdrawals first, except one that waits for a drive to receive a copy (bug 7). Then come
  recordings that have only one copy, and then the drive with the most to do. It never has a lost drive.
- It can't know of recordings that were added to a drive while it was away. Until the drives that are
  here have met, it takes a hopeful view of the room that they can make.
- An awaited holder that's away is listed to "confirm", unless it's listed to verify that recording's
  copy, or fetching it couldn't get that done: its copy is forbidden and still waits for another to be
  verified, or the wishes disagree about its place and it has heard every withdrawal. Such a drive is
  still named in "waiting for".
- A drive that's away and hasn't heard a storyteller's limits has one more withdrawal to confirm.

### Adding and getting
- Adding the same bytes again keeps the first title and storyteller, and can't change the wishes. If
  they were added on two drives apart, the title that sorts first is shown, with its storyteller. They
  belong to both storytellers, and both limits bind them.
- The refusal to add known bytes under another storyteller names the one that `list` shows. If her
  limit leaves the drive out, that's the reason given. An untitled recording takes the name that's typed.
- `add` refuses a folder, and records nothing.
- An `add` that's interrupted may leave a recording listed with no copy, or as "untitled". Run it
  again, or withdraw it. An interrupted meeting may leave one untitled too, until the next.
- `get` won't replace a file, unless it appears while `get` is running (bug 2). It ends by naming the
  places that every standing wish and limit allows.

### Drives and names
- Places, titles, and the names of drives and storytellers are matched without regard to case, or to
  how accents were typed.
- A drive's place never changes, even while it's carried to a meeting. To rehouse one for good, set
  its space to 0, hold meetings until it's empty (but see bugs 5 and 6), and set up a new drive.
- A retired drive is still lost, and marking it as lost again leaves it retired.
- A drive stops being retired or lost when it's connected with a drive that knows of the mark, though a
  repeated mark can undo that (bug 1). If it turned up where the mark wasn't known, the mark stays.
- While drives that aren't retired share a name, whatever its case, `meet`, `status`, `list`, `allow`,
  `withdraw` and `limit` show each with its whole id, even in a refusal. "(lost)" and "(not whole)"
  follow the id. Drives are sorted by name as it was typed, with capitals first, and then by id.
- If all the drives with a typed name are retired, it means the one that was heard of last. A retired
  drive can always be named by its id.
- A command doesn't wait for a drive that another is using. It says that the drive is busy.

### Joining
- A `join` that's refused as busy sets up nothing. After one that fails or is cut short, the new drive
  is refused until the one that it joined from has passed on all that it knows, as well as recorded it.
- Running `join` again finishes it only if the name, place and space are the same, and does so even if
  another drive has taken that name meanwhile. If the drive already works, it's refused.

### Damaged journals
- A wish that replaces one that damage has destroyed is taken for a withdrawal, since it may be one.
- A recording whose wishes have all been lost isn't copied, is removed only for a limit, and is listed
  with the unfinished withdrawals until a wish is recorded.
- If a journal has a recording's title before its first holder, as older builds wrote them, an
  interrupted meeting may pass on just the title. A withdrawal made then has nobody to wait for yet.
- A journal that has lost entries, but has no bad line, needs no `--accept-damage` if another journal
  at the meeting begins with just the entries that it had, as when the two last met each other.
- On a drive with no readable tally, any bad line counts as damage, even a write that never finished
  or damage that was accepted before. So do two seals in a row.
- A folder that joins again keeps its old tally, and is refused as having lost entries, until it has
  those entries together, meets a drive that begins with them, or the damage is accepted. `init` starts
  a new project, and ignores an old tally.
