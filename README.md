# Stories in Trusted Places

`stories` is a command for a storytelling project that keeps its recordings on several drives, which
are seldom connected together. Each storyteller decides at which places her recordings may be kept, and
the project decides how many copies it wants. The program makes those copies, and removes the ones that
she takes back.

Every drive carries a *journal* of all that it has heard. When you connect some drives and hold a
*meeting*, their journals are merged, files are copied and removed to suit the latest wishes, and
you're told which drive to fetch next.

Build it with `stet build`, and put tmp/main on your PATH as `stories`.

## A first project
A drive is any folder, usually where a disk is mounted. Give it less `--space` than the disk has,
since its journal needs room too. You can run this in an empty folder:

```sh
echo 'raven story' > raven.wav    # stands in for a real recording
stories init school --place school --space 500G --copies 2
stories join hall --from school --place hall --space 500G
stories join archive --from school --place archive --space 2T

stories add school raven.wav --title Raven --storyteller Aana --allow school --allow hall
stories meet school hall          # copies it to the hall
stories meet school archive       # doesn't copy it to the archive
stories get hall Raven listen.wav

stories withdraw school Raven
stories meet school
```

The last command prints this report:

```text
removed "Raven" (ea9c480effb6) from school, as wished
1 recording. The project wants 2 copies of each.

Drives:
  archive  at archive  0 B of 2.0 TB     away
  hall     at hall     12 B of 500.0 GB  away
  school   at school   0 B of 500.0 GB   here

Unfinished withdrawals:
  "Raven" (ea9c480effb6)  waiting for hall

Fetch next:
  hall  from hall  to confirm 1 withdrawal
```

It begins with what the meeting did, and names each recording by its title and the start of its id.
"Drives" gives each drive's name, its place, how much of its space is used, and whether it's connected.
For a drive that's away, that's the last news of it. "Unfinished withdrawals" says that the hall may
still have Raven, and "Fetch next" says which drive to bring, from where and why. So run
`stories meet school hall`, which removes the hall's copy and finishes the withdrawal.

A report can have three more parts. "Short of copies" lists the recordings that have fewer than the
project wants. "Wishes that disagree" lists those that were given different wishes on drives that were
apart, so that you can ask the storyteller. "Storytellers' limits" is explained below.

## The commands
| Command | What it does |
|-|-|
| `init`, `join` | Set up the first drive, and each later one. `--name` tells apart drives at one place |
| `add`, `get` | Put a recording in, and save a checked copy of one. Name it by its title or the start of its id |
| `allow DRIVE RECORDING PLACE...` | Replace the list of places where it may be kept |
| `withdraw DRIVE RECORDING` | Allow it nowhere. As with `allow`, the files change at the next `meet` |
| `limit DRIVE STORYTELLER PLACE...` | Set the only places for any of her recordings. In place of them, `--nowhere` withdraws them all, and `--lift` ends the limit |
| `copies DRIVE N`, `space DRIVE SIZE` | Set how many copies the project wants, and how much this drive may hold |
| `lost DRIVE NAME` | Stop counting another drive's copies |
| `retire DRIVE NAME` | Say that a lost drive is gone for good, which frees its name |
| `meet DRIVE...` | Merge, copy, remove and report. One drive is enough |
| `status DRIVE...`, `list DRIVE...` | Report, or list the recordings, without writing anything. `list --storyteller NAME` lists only hers |

A *wish* is the list of places where one recording may be kept, and a *holder* is a drive that the
journals say may have some of it. An `allow` that leaves out a place is a withdrawal from that place.
It's unfinished until every known holder has been at a meeting that knows of it, since one that hasn't
heard could still send a copy there.

A storyteller's `limit` covers all her recordings, even those that are added later or on a drive that's
away. Each may be kept only where both its own wishes and the limit allow. One that's left with no
place keeps its copies until it's given one, since only `withdraw` and `--nowhere` remove a last copy.
The report follows each limit under "Storytellers' limits". It's finished once every known drive has
been at a meeting that knows of it, or has joined from a drive that does, and none has a recording of
hers outside it.

A meeting checks each file's size, and reads those that it copies, relies on for a removal, or keeps
while confirming a withdrawal. Now and then, add `--verify` to read them all. A damaged copy is
replaced from a good one, apart from bug 4 under "Known bugs and gaps". A file that was just written may
be read back from the system's cache, so a `--verify` after reconnecting says more.

The exit code is 0 for success, 1 for a refusal or a failure, 2 for a wrong command line, and 3 for a
meeting that ended with warnings. It's safe to run an interrupted meeting again. Of the options that
take a value, only `--allow` may be given twice.

If a `join` fails or is cut short, run it again. That finishes it, or says which `meet` will. The new
drive can't be used until the one that it joins from has recorded it. An older build's failed
`join` may have left a folder that looks like a new project's first drive, so it isn't refused, though
it has heard no limit. Run that `join` again too, before you use the folder.

## Replacing a dead drive
Say that the hall's drive has died, and that its replacement is mounted at new-hall:

```sh
stories lost school hall          # its copies stop counting
stories retire school hall        # it leaves "Drives" and KEPT ON, and its name is free
stories join new-hall --from school --place hall --space 500G
stories meet school new-hall      # copies what's short, and says which drive to fetch for the rest
```

The new drive is called "hall", and that name now means it. Join from a drive that has heard of the
retirement: the others hear at their meetings. If the old drive turns up after all, and is connected
with one that has heard, it's neither lost nor retired, and its copies count again, apart from bug 1
under "Known bugs and gaps". The two then share the name, so each is shown with its id, as
`hall (8c33bdab1f83d9c8)`, and `lost` and `retire` ask for one. To see which disk has which, run
`status school hall`, and look for the one that's "here".

Retiring a drive doesn't confirm anything for it. A withdrawal of a recording that it had, and any limit
that it hasn't heard, still waits for "hall (lost)", since whoever finds the drive may find the
recordings.

## On a drive
`recordings/` has each recording as a plain file, named by its SHA-256. `journal` is text: a line for
the drive's label, and then one for each entry, as 32 hex digits of the SHA-256 of some JSON and then
that JSON. An entry names the entries that it replaces, so no clock decides what's latest. Lines are
only added, apart from cutting off a write that never finished. `tally` is one line that says which
entries the journal had when it was last saved, so that damage at the journal's end isn't taken for
such a write. Back up and restore a drive's whole folder together.

A drive whose journal is damaged, or has lost entries, is refused, since one of them may have been a
withdrawal. Connect the drives that it last met, and run `meet --accept-damage` on them all. That
mends the journals, and copies and removes nothing. What no other drive had heard is gone, so check
`list` and record any such wish again, before any of those drives has another meeting. A recording
whose title was lost is listed as "untitled". Its wishes still hold, but it gets no new copies until
you `get` it and `add` it again.

If the journal's first line is the damaged one, the folder has to join again under a new name. Leave
its tally where it is, and put back all of the old journal, even the damaged line, since it may have a
wish that no other drive has heard. For the school's drive:

```sh
mv school/journal old-journal
stories join school --from hall --name school2 --place school --space 500G
cat old-journal >> school/journal
stories meet school hall --accept-damage    # with any other drives that it last met
stories list school                         # record any wish again that's been lost
stories lost school school
stories retire school school
```

Once the old journal is back, the drive is refused until you accept the damage, and every whole line
is kept. Before that, it's refused if its old tally counts entries that it lacks.

Four losses can't be seen from the drive itself, since each leaves what looks like a sound drive:
- The journal and its tally are both put back to an older copy.
- The tally alone is put back to an older copy, and the journal's last write is damaged.
- The journal loses whole lines from its end, while the tally is missing or damaged.
- Whole lines are deleted from the middle along with their seal, which is the `-- saved --` line that
  follows each write, while the tally is missing or damaged.

A drive that was last written before there were tallies has none until the next command that writes
to it.

## Known bugs and gaps
### Bugs that are still open
1. Repeating `retire` or `lost` can undo a drive's return. If the drive turns up where the repeat
   wasn't known, it's retired or lost again once that news arrives, and nobody is sent for it.
2. `get` replaces a file that appears under the same name while it's running.
3. A meeting can hand out room before it removes a forbidden copy that would have freed more. The room
   may then go to a recording that has more copies than another, or a spare may be dropped for no need.
4. A meeting can remove a good but forbidden copy without first mending a damaged one beside it, if a
   drive that's away has verified its own. The only good copy is then on the absent drive.
5. A copy that's moved to make room goes to the emptiest drive, even if that puts both copies at one
   place while another place is connected and has room.
6. If the disk that's chosen for such a move is full, no other is tried. Leave it out of the meeting.
7. When a withdrawal waits for a drive to receive the recording, that drive isn't put first under
   "Fetch next", and its row doesn't mention the withdrawal.
8. A meeting is very slow when two nearly full drives trade recordings. With 10,000, it took 12 minutes.

The rest are gaps that have been settled as built.

### Where a wish doesn't reach
- No withdrawal reaches the file that was given to `add`, one that `get` has saved, or one that someone
  has renamed or moved. It can be shown as finished while such a file is still on a drive.
- `get` refuses to save inside the DRIVE that it was given, after following links and `..`. It doesn't
  recognize any other drive, the rest of DRIVE's disk, or the same folder mounted in a second place.
- A `get` that's interrupted, as by Ctrl-C, can leave part of the recording in a hidden file beside the
  one that you asked for, without a word. Another `get` to the same name clears it away.
- A drive that added the same bytes apart goes on copying them after a withdrawal is shown as finished.
  That `add`, or an `allow` made apart, then keeps the copies until someone records a new wish.
- If a wish's only record is destroyed, the earlier wish stands until a person records it again.
  Restoring a whole backup likewise forgets any wish that no other drive has heard.
- A clone or a backup of a drive keeps its files. Use `join` to make another drive: two clones can't
  meet, and if they're used apart, one's confirmation is taken for the other's.
- Every journal has every title, storyteller's name and wish, for good, even at places that may not
  keep the recording. If a title is itself sensitive, use a neutral one.
- Wishes aren't signed. Whoever can write to a drive is trusted to speak for the storytellers.

### Storytellers and their limits
- A storyteller is known only by her name, so a limit doesn't reach a recording that was added under
  another spelling. A wrong name can't be put right: adding the same bytes under another is refused.
- If two storytellers add the same bytes apart, either one's `--nowhere` removes the other's last copy.
- A limit can be "finished" with her recording outside it. That happens if damage has left the recording
  "untitled", or if a folder that was filled by hand has joined and hasn't yet been at a `meet`.
- `list` shows only the places that a limit leaves. So it doesn't show where a `--lift` would send a
  recording, and adding the bytes again with the places shown is refused.

### Keeping enough copies
- The last real copy can go. A forbidden copy is removed on the word of a drive that may be away, and
  may have read its own long ago. That copy may have gone bad since, or the drive may have died.
- Copies are counted by drive. Once two drives in one building have enough, no other place gets one.
- Damage that `get` finds isn't recorded, so that copy still counts. Run `meet --verify` to mend it.
- An `add` of a file that's still growing fails, but leaves a recording listed that never existed.
  After a second try, the title names two recordings.

### Drives
- Nobody can confirm for a drive that's absent. A withdrawal or a limit waits for good for one that
  never comes back, even if it's retired, and for the old name of one whose label was damaged.
- "Fetch next" doesn't say when drives are needed together, so it can ask for two in turn for ever.
- A drive can't meet if its journal is read-only or unreadable, or if the system can't look up one of
  its recordings. The whole meeting stops, so hold it again without that drive.
- No room is kept in reserve. If a disk fills before its `--space`, a meeting stops copying to it at the
  first recording that won't fit. If its journal can't grow, it can't meet, even for a withdrawal,
  until someone frees some room.
- Once a journal has a limit or a retirement, builds from before those existed refuse that drive.
- Each command reads whole journals. With 10,000 recordings on three drives, that took about a second
  and 400 MB, and each `--verify` added about 100 MB for good. Recordings are streamed, so their size
  doesn't affect memory.

## What's proved, and what's tested
The compiler proves some rules for every input. Each proof starts from the entries that were read from
the journals, and trusts the system to do what it reports. So the proofs say nothing of what has
happened to a drive since it was last heard from, or of files that no meeting has put on record. Below,
"wishes" and "limits" are those that no later one has replaced.

These are proved:
- **Where a recording goes.** It's put on a drive only if it has a wish, and all its wishes and its
  storytellers' limits allow that place. `get` reads it only from such a drive, and saves it only where
  the system says is outside that drive.
- **What you record.** `allow`, `withdraw`, `limit` and `retire` succeed only after saving their entry,
  and `add` only after saving the recording under the storyteller that you named.
- **Saving space.** A copy is dropped only when as many others as the project wants have just been read
  and found whole, on connected drives where the recording is allowed.
- **The last copy.** Any other removal needs all the wishes, or all of one storyteller's limits, to
  forbid the copy. Unless the recording is withdrawn altogether, another drive must be on record as
  having found its own copy whole since it heard them. That drive isn't lost or retired, and its copy
  isn't forbidden.
- **Withdrawals.** A drive is saved as a holder before it gets a byte, and stays one until the system
  says that its file is gone. `status` and `meet` name each holder that's at a place that isn't allowed,
  or isn't on record as having heard of a withdrawal that's still in force.
- **Limits.** A limit is called "finished" just when every known drive is on record as having heard it,
  and no holder of her recordings is outside it.
- **Damaged recordings.** Each copy is checked against its hash as it's read. It gets its name, is
  recorded as whole or is reported as saved by `get` only after a match.
- **Meetings.** Every journal at a meeting is given all the entries. Drives with the same entries, in
  any order, agree on where a recording is allowed, who holds it, who's lost or retired, and how many
  copies are wanted. This supposes that no two different entries have the same 128-bit id.
- **Journals.** A save syncs its entries and then counts them in the tally, except where a `join` keeps
  an earlier journal's tally. No entry that a journal's own tally counts is cut off.
- **Damaged journals.** A command stops if damage was found, or if no connected journal matches a
  drive's own tally, unless you give `--accept-damage`. With that, no recording is copied or removed.
- **Joining and retiring.** A new drive's journal starts with every entry of the one that it joins from.
  Only a lost drive can be retired. That removes no copy and ends no wait.

All else is only tested, including:
- That enough copies do get made, that a drive stays within its space, which copies are chosen, the
  list to fetch, and the rest of what's printed. The open bugs above are cases that the tests miss.
- That the names you type reach the right recording, storyteller, places and drive, and that each folder
  is taken for the drive that its label names.
- That a merge keeps track of which wish replaced which, that drives confirm at the right time, that a
  withdrawal's line goes once they have, and that each limit's progress is shown on its own line.
- Reading and writing journals and tallies, and finding damage in them. So it's only tested that a
  journal which has lost a withdrawal is refused.
- That a hash covers the whole file, and that the bytes written are those that were read.
- That a drive which is still joining is refused, and that a second `join` finishes it.
- That interruptions are safe. The tests try a kill, a power cut and a failing disk at each file
  operation of the main commands, and they run commands at once.

Random histories are also checked against a separate model. The tests use simulated disks, and the
scripts in test/ use ordinary folders. No removable drive or real power cut has been tried. To check it
all, run `stet prove --thorough` and then `stet test --thorough --scripts`.

## The code
| In src/ | |
|-|-|
| facts, journal, journal_file | What a journal says, its format, and its file and tally |
| ledger, ledger_places, ledger_copies | What the entries add up to |
| register, wishes, limits, lineage, rules | Which entries stand, and what those allow |
| shelf, custody | The recordings' files, and the only code that may add or remove one |
| vetting, meeting | Whether journals may be merged, and merging them |
| membership, joining | How far a drive has got with joining, and taking it the rest of the way |
| plan, exchange, errands | Choosing a meeting's steps, taking them, and what to fetch |
| main, commands, lookup | The command line |
| report, drive_names, refusal | The words that are printed |
| history, substrings | Definitions and lemmas that only proofs use |

The tests' shared helpers are in scene.tests, and the model is in model.tests. NOTES.md has the rules
that must always hold, and the finer ones that this page leaves out.
