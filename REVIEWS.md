# Reviews

Since mended: the first review's bugs 1 and 3, its gap 7 and the silent success in its gap 2, and the
second's bug 1 and gap 1. The owner has settled the other gaps as built. The other bugs are still open.

## 2027-01-07, of 26bd34f
I read all of the program, and ran the built one on ordinary folders: odd names and sizes, links, clones,
nested drives, files changed while in use, kills, commands at once, damaged journals and 10,000
recordings. I also ran 3,000 random histories on 2 to 5 crowded drives. In those, nothing panicked, a
repeated meeting moved no file, and fetching all the listed drives always ended with nothing left to do.
Not tried: a removable drive, a disk that's really full, or a real power cut.

Commands below leave out `stories`. **The start** is README.md's first project, with Raven on the school's
and the hall's drives, and all three drives having met.

### Bugs, worst first
**1. A damaged withdrawal is skipped without a word, and the recording is copied.** It takes three
mishaps on one drive: damage that was accepted earlier, a lost tally, and new damage.
```sh
init school --place school --space 1M
join hall --from school --place hall --space 1M
add school raven.wav --title Raven --storyteller Aana --allow school --allow hall
withdraw school Raven
sed -i '2s/saved/sXved/' school/journal
meet school --accept-damage       # `list` still shows Raven as allowed nowhere
rm school/tally
sed -i '/"places":\[\]/s/"at"/"aX"/' school/journal
meet school hall
```
- Right: a refusal. NOTES.md says "On a drive with no readable tally, any bad line counts as damage", and
  this is neither of the two unseen losses in README.md's "On a drive". Without the first `sed` and the
  `--accept-damage`, it is refused.
- Got: `copied "Raven" … from school to hall`, no warning, no withdrawal listed, and exit 0.

**2. A drive that has turned up is retired again, and is no longer fetched.** From the start:
```sh
lost school hall; retire school hall; meet school archive
retire archive hall               # just a repeat: the archive already knows
meet school hall                  # it turns up, and is shown as "here"
withdraw school Raven
meet school archive
```
- Right: the hall is "away", and is listed to confirm 1 withdrawal, as it is without the repeat. The
  ticket lets `retire` be repeated. NOTES.md says that a drive stops being retired and lost "when it's
  connected with a drive that knows it was retired", and nobody has retired it since.
- Got: no row for the hall, `waiting for hall (lost)` and "No drive needs fetching", while a working drive
  has the withdrawn recording. Without the withdrawal, Raven is "1 of 2" and KEPT ON has only the school.
  A repeated `lost` likewise makes the drive lost again.

**3. A `join` that's refused as busy leaves a working drive that the project doesn't know of.** From the
start, after `limit school Aana school hall` and a meeting of all three:
```sh
flock -s school/journal stories join shed --from school --place shed --space 1M   # as if `status` were running
join shed --from school --place shed --space 1M
add shed owl.wav --title Owl --storyteller Aana --allow shed
status school
```
- Right: the first `join` sets up nothing, or the second finishes it. A drive that joins from the school
  has heard Aana's limit, so the `add` is refused.
- Got: "school is busy with another command", then "shed already has a journal", with no advice. The `add`
  succeeds, and the school shows her limit as "finished", with no row for the shed. No `flock` is needed:
  of eight `join`s at once, three joined, and three of the five that were refused left a journal.

**4. A meeting takes 12 minutes when two nearly full drives trade recordings.** With `--copies 1`, put
5,000 of Aana's on the school's drive and 5,000 of Taata's on the hall's. Each is 1,000 bytes and allowed
at both, and I wrote them as test/large.py does. The hall's `--space` is 5000000 and the school's 5001000.
Run `limit school Aana hall`, `limit school Taata school` and `meet school hall`.
- Right: seconds. With 10000000 for the school, the same 10,000 copies and removals take 2.6 s.
- Got: the right result after 709 s, on a RAM disk. 1,000 recordings took 6 s, and 2,000 took 21 s. With
  two copies on three drives, 2,000 took 34 s.

**5. The last room goes to a recording with more copies, and a spare is dropped for no need.** The project
wants 3 copies, and the hall's `--space` is 20. Old (10 bytes) is on the school's and the hall's drives.
Two (10 bytes, allowed everywhere) is on the school's and the archive's. One (20 bytes, allowed at the
school and the hall) is only on the school's. Run `allow school Old school` and `meet school hall`.
- Right: Old is removed from the hall, and One is copied there. NOTES.md says "When room is scarce, the
  recordings with the fewest copies go first".
- Got: Two is copied, and then Old is removed. One is left with a single copy, and "No drive needs fetching".
- Also: put Two on all three drives, make One 10 bytes, set `copies school 2`, and have all three meet after
  the `allow`. Two is dropped from the hall "to save space", One is copied, and then Old is removed, which
  would have made the room. README.md had it as tested that a copy is dropped only when room is needed.

### For the owner to decide
I saw each of these. Most are named in README.md or NOTES.md, and look deliberate.
1. **The last real copy can go.** From the start, run `allow school Raven school` and `meet school archive`.
   Delete the school's file, and run `meet archive hall`. The hall's copy is removed, since the absent school
   once read its own, and no copy is left. Should a removal need the other drive to be connected?
2. **A wrong storyteller can't be put right.** Adding Raven's bytes again with `--storyteller Taata` succeeds,
   keeps Aana, and doesn't say so. If Taata has another recording, her `--nowhere` ends as "finished" with
   Raven still on two drives. But if the two add the same bytes apart, Taata's `--nowhere` removes Aana's last copy.
3. **A limit can be "finished" with her recording outside it.** That happens if damage has left the recording
   "untitled". It also happens when a folder that was filled by hand joins: the file stays until that drive's
   first `meet`, and nobody is sent for it.
4. **A withdrawal can be finished with the recording still on a drive.** I saw it when the file had been
   renamed to `<id>.wav` (one warning that it's missing), when the file given to `add` was inside the drive,
   when `get` had saved it inside another drive, and when a clone confirmed for its original.
5. **A withdrawal can be undone or held off.** Restoring a backup forgets one that no other drive had heard.
   A drive that added the same bytes apart goes on copying them after it's shown as finished. That, or an
   `allow` made apart, then keeps the copies until someone records a new wish.
6. **Ctrl-C during `get` leaves a hidden part of the recording,** as `.listen.wav.….saving~` (91 MB of 400 MB
   here). Nobody is told, and no withdrawal reaches it. Another `get` to the same name clears it away.
7. **Two drives with one name can't be told apart.** Once a replaced drive turns up, both rows read "hall at
   hall". `lost` offers two ids, each "at hall", and no report shows which is which.
8. **A retired drive is waited for indefinitely** (NOTES.md's open question).
9. **Both copies can stay in one building.** Once two drives at the school have a recording, the hall gets
   none, even if it's allowed, connected and empty.
10. **An `add` of a file that's still growing leaves a recording that never existed.** It fails with "changed
    while it was being read", but stays in `list`. After a second try, the title names two recordings.
11. **Each `--verify` costs memory for good.** With 10,000 recordings on three drives, it's about 100 MB a
    time. After twelve, `status` took 1.4 GB, and each journal was 131 MB.

## 2027-01-07, a second review, of 1cc8d5e
The code is the same as above, so those findings stand and aren't repeated. I read it all again, and
tried README.md's own procedures, the choice of drive for a move, the order of the list to fetch, repeated
and odd options, 460 odd characters as a place, and 5,000 recordings on ten crowded drives under 300 limits
(no command took 4 s). With `strace -e inject`, I also failed the file calls of a meeting that copies,
removes and drops, one at a time and from each one on, as a full, failing or read-only disk would. In
those 1,746 runs nothing panicked, no needed copy was lost, and the next meeting finished the work.
Still not tried: a removable drive, a disk that's really full, or a real power cut.

**The start** is as above.

### Bugs, worst first
**1. README.md's repair of a damaged first line can lose a withdrawal, and the recording is copied.** It
takes damage at both ends of one journal. The last four lines are README.md's steps.
```sh
init school --place school --space 1M
join hall --from school --place hall --space 1M
add school raven.wav --title Raven --storyteller Aana --allow school --allow hall
withdraw school Raven
sed -i '1s/project/prXject/; $s/"at"/"aX"/' school/journal
mv school/journal old; join school --from hall --place school --space 1M --name school2
tail -n +2 old >> school/journal
lost school school; retire school school
meet school hall
```
- Right: a refusal, as there is when only the last line is damaged. README.md says that a damaged journal
  is refused, and this is neither of its two unseen losses. The drive's tally was whole.
- Got: `copied "Raven" … from school2 to hall`, no warning, no withdrawal listed, and exit 0. The same
  happens if the withdrawal's line is whole, and the `-- saved --` above it is damaged instead. The whole
  line is then cut from the journal.

**2. `get` replaces a file that appears while it's running.** Add a recording of 400 MB as Big.
```sh
get school Big listen.wav &
sleep 0.1; echo mine > listen.wav; wait
```
- Right: a refusal, with the file left alone. NOTES.md says that `get` "won't replace a file".
- Got: "Saved", exit 0, and the other file is gone. With `get school Raven listen.wav` in place of the
  `echo`, both say "Saved". The file is then Big, though one of them said that it's Raven and may be kept
  at the hall, where Big isn't allowed.

**3. A move puts both copies in one building, though another place is connected and has room.** From the
start, empty the hall's drive as NOTES.md says to:
```sh
join school2 --from school --name school2 --place school --space 2M    # the others have 1M
allow school Raven school hall archive
space hall 0
meet school school2 hall archive
```
- Right: Raven goes to the archive. NOTES.md says "A place with no copy is preferred for the next one". It
  does go there if the hall's drive is marked as lost instead.
- Got: `copied … from school to school2` and `dropped … from hall`. A recording that was in two buildings
  is now in one, with "No drive needs fetching". (In gap 9 above, no copy is made at all.)

**4. A meeting removes a good copy, and leaves the damaged one beside it unmended.** With `--copies 3`, put
Raven on all three drives. Then:
```sh
copies archive 1; allow archive Raven hall archive; meet archive hall
truncate -s 1 hall/recordings/*
meet school hall --verify
```
- Right: the hall's copy is mended from the school's, which is then removed. README.md says "A damaged copy
  is replaced from a good one".
- Got: "verified 1 copy on school", a warning that the hall's is damaged, `removed "Raven" … from school`,
  and then a request to fetch the archive to supply it. The only good copy left is one that wasn't there.

**5. The drive that would finish a withdrawal isn't first on the list to fetch.** From the start, add two
recordings on the school's drive, allowed at the school and the archive. Then:
```sh
add school owl.wav --title Owl --storyteller Aana --allow school
allow school Owl hall
meet school
```
- Right: the hall comes first, since `meet school hall` finishes Owl's withdrawal from the school. NOTES.md
  says "The list to fetch puts withdrawals first".
- Got: the archive, "to receive 2 recordings", and then the hall, "to receive 1 recording". Nothing in
  that list says that the withdrawal waits for the hall.

**6. One full disk stops a move that another drive could take.** From the start, join a shed with `--space
2M`, allow Raven at all four places, run `space hall 0`, and have all four meet while the shed's disk is
full. I used `strace -f -P $PWD/shed/recordings -e inject=renameat:error=ENOSPC`.
- Right: a warning about the shed, and Raven moves to the empty archive, as it does if the shed is left out.
- Got: the warning and no move, and the same at the next meeting. The hall stays at "12 B of 0 B".

### For the owner to decide
I saw each of these.
1. **A second `--storyteller` silently replaces the first.** `add … --storyteller Aana --storyteller Taata`
   succeeds, and records only Taata. After Aana's `--nowhere`, a meeting copies the recording and shows her
   limit as "finished". `--allow` is repeated in just that way. Should it be refused, or record both?
2. **A working drive can stay lost.** After `lost school hall`, `meet hall archive`, `withdraw school Raven`
   and `meet school archive`, the report has "waiting for hall (lost)" and "No drive needs fetching".
   NOTES.md says that a drive "stops being lost when it's next connected". That holds only if a drive there
   knows of the mark, which NOTES.md says only of retiring. Change the rule, or the program?
3. **Damage that `get` finds is forgotten.** With one byte of the hall's copy changed, `get` says that it's
   damaged, and gives no advice. The next `meet school hall` doesn't mend it, counts it, and exits with 0.
4. **A failing drive can't meet at all.** That's so if its journal is read-only, or can't be read even with
   `--accept-damage`, or if the system can't look up one file in recordings/. In the last case the message is
   "hall/recordings: the system reported an error", and the withdrawn file stays on both drives. Should
   such a drive still supply copies, or the others go on without it?
5. **The list to fetch doesn't say when drives are needed together.** With Raven on all three and `space
   hall 0`, `meet school hall` asks for the archive, and `meet school archive` asks for the hall, for ever.
6. **A limit hides a recording's own wish.** `list` shows only what the limit leaves. So adding the bytes
   again with the places that it shows is refused ("has other wishes"), and nobody is shown beforehand where
   a `--lift` would send the recording.
