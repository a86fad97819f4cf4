# Stories in Trusted Places

`stories` keeps recordings on drives that are seldom connected together, and only in the places that
each storyteller allows. Every drive carries a journal. When drives meet, their journals are merged,
files are copied and removed to suit the latest wishes, and you're told which drive to fetch next.

Build it with `stet build`, and put tmp/main on your PATH as `stories`.

## A first project
A drive is any folder, usually where a disk is mounted. With a recording in raven.wav:

```sh
stories init school --place school --space 500G --copies 2
stories join hall --from school --place hall --space 500G
stories join archive --from school --place archive --space 2T

stories add school raven.wav --title Raven --storyteller Aana --allow school --allow hall
stories meet school hall          # copies it to the hall
stories meet school archive       # doesn't copy it to the archive
stories get hall Raven listen.wav

stories withdraw school Raven
stories meet school               # removes it here, and says to fetch the hall's drive
stories meet school hall          # the hall confirms, and the withdrawal is finished
```

| Command | What it does |
|-|-|
| `init`, `join` | Set up the first drive, and each later one. `--name` tells apart drives at one place |
| `add`, `get` | Put a recording in, and save a checked copy of one. Name it by its title or the start of its id |
| `allow DRIVE RECORDING PLACE...` | Replace the list of places where it may be kept |
| `withdraw DRIVE RECORDING` | Allow it nowhere. As with `allow`, the files change at the next `meet` |
| `copies DRIVE N`, `space DRIVE SIZE` | Set how many copies the project wants, and how much this drive may hold |
| `lost DRIVE NAME` | Stop counting another drive's copies |
| `meet DRIVE...` | Merge, copy, remove and report. One drive is enough |
| `status DRIVE...`, `list DRIVE...` | Report, or list the recordings, without writing anything |

A meeting checks each file's size, and reads those that it copies or relies on for a removal. Now and
then, add `--verify` to read them all. A damaged copy is replaced from a good one.

The exit code is 0 for success, 1 for a refusal or a failure, 2 for a wrong command line, and 3 for a
meeting that ended with warnings. It's safe to run an interrupted meeting again.

## On a drive
`recordings/` has each recording as a plain file, named by its SHA-256. `journal` is text: a line for
the drive's label, and then one for each entry, as 32 hex digits of the SHA-256 of some JSON and then
that JSON. An entry names the entries that it replaces, so no clock decides what's latest. Lines are
only added, apart from cutting off a write that never finished. `tally` is one line that says which
entries the journal had when it was last saved, so that damage at the journal's end isn't taken for
such a write. Back up and restore a drive's whole folder together.

A drive whose journal is damaged, or has lost entries, is refused, since one of them may have been a
withdrawal. Connect the drives that it last met, and run `meet --accept-damage` on them all. What no
other drive had heard is gone, so check `list` and record any such wish again, before the drive meets
one that mustn't get the recording. If the journal's first line is the damaged one, move the journal
away, `join` the folder under a new name and mark the old name as lost. The next meeting puts its
files back on record.

Two losses can't be seen from the drive itself. One is when the journal and its tally are both put
back to an older copy. The other is when the journal loses whole lines from its end while the tally
is missing or damaged. A drive that was last written before there were tallies has none until the
next command that writes to it.

Each command reads whole journals. With 10,000 recordings on three drives, that took under half a
second and about 400 MB. Recordings are streamed, so their size doesn't affect memory.

## What's proved, and what's tested
These are proved of every command, given what the merged journals say. They don't cover the file that
`get` saves outside the store.
- A recording is put on a drive only if it has a wish, and every standing wish names that drive's place.
- Before that, the drive is recorded as a holder and the journals are saved.
- A new copy gets its name only after the bytes that were read for it have matched the recording's hash.
- A copy is removed in only two cases. In one, as many other connected drives as the project wants
  copies have just had theirs read and found whole. In the other, every standing wish forbids it, and
  either the recording is withdrawn altogether or another drive is on record with a whole copy.
- The step that removes a copy records it as gone only after the removal has succeeded.
- A recording is in the list of unfinished withdrawals for as long as any drive is on record as
  possibly holding it at a place that a standing wish leaves out.
- An entry stands just if no entry heard on its subject replaces it, whatever order they came in.

The rest is only tested: reading, merging and syncing journals, putting entries under the right
subjects, noticing that a file is missing, that a withdrawal shown as finished leaves no copy on any drive, that a wanted recording
survives conflicting wishes, that enough copies do get made, the list to fetch, and what's printed.
The tests check random histories against a model, run commands at once, and try a kill, a power cut
and a failing disk at each file operation of an add, a copy, a removal and a drop. They use simulated
disks, and ordinary folders for the scripts in test/. No removable drive has been tried.

Checksums and hashes are checked at run time. A file that was just written may be read back from the
system's cache and not from the disk, so a `--verify` after reconnecting says more.

## The code
| In src/ | |
|-|-|
| facts, journal, journal_file | What a journal says, its format, and its file |
| register, ledger, wishes, rules | What the entries add up to, and what that allows |
| shelf, custody | The recordings' files, and the only code that may add or remove one |
| meeting, plan, exchange, errands | Merging, choosing steps, taking them, and what to fetch |
| main, commands, lookup, report | The command line |

NOTES.md has the rules, and the questions that the specification leaves open.
