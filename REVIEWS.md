# Reviews
The owner has decided all nine questions below. The merges in 1 and 6 are now conflicts, README.md gives
7, 8 and 9 as limits, and the others call for no change to the program.

## 2027-01-08, at df428bf
**No bug found.**

### What was tried
- 20,000 random scripts on two to six devices, against a second simulation that merges from each note's
  full history. They had line edits, deletions, paused jobs, crashes, every fault, lags and hidden
  files. Every trace and report matched. No file was deleted without a whole snapshot of it, one calm
  compaction left one file, and later ones uploaded nothing.
- 3,000 more with random faults of up to 100% and random lags. Every device ended with every edit.
- The given cases. All match, apart from the two old ones that the last ticket turned.
- Odd scripts and options: empty, CR LF, a byte order mark, bad UTF-8, control characters, `#` and
  quotes in words, the largest numbers, a link, a folder, and the program's own output.
- Large runs: a 50 MB note, 200,000 notes, 100 devices, 300 shuffles of 2,000 lines, and a year of
  nightly compactions of 400 KB. Each took about 2 s or less. 10,000 synced writes with no compaction
  took 20 s, four times as long as 5,000, since each listing names every file.

### For the owner to decide
None of these loses an edit. The first four follow NOTES.md.

1. **A merge can swap two lines that nobody moved.** This shows `"open it slowly\nunplug it first"`,
   with no conflict. Neither rival has both lines, so the adders' names decide. Should it conflict?

       devices phone laptop
       write phone steps "unplug it"
       sync phone
       sync laptop
       write laptop steps "unplug it\nopen it"
       sync laptop
       sync phone
       write phone steps "unplug it first"
       write laptop steps "open it"
       write laptop steps "open it slowly"
       sync phone laptop
       sync phone laptop

2. **A line that showed once can double when another line changes.** From a shared `"milk"`, a and b
   each write `"milk\neggs"` and sync, and both show that. Then c's `"oat milk"` arrives, and the note
   becomes `"oat milk\neggs\neggs"`. Should identical rivals count as one in a merge too?
3. **A deleted note's title stays in storage for good.** After 10,000 notes are written and deleted, a
   compaction leaves 428,931 bytes for no notes. Anyone who can read the storage can read those titles,
   and every new snapshot uploads them again. Is that acceptable?
4. **One torn download costs a whole upload.** Here b replaces a's good snapshot with a copy, which a
   then downloads. Should b try its download again first? The lines are `devices a b`, `write a t x`,
   `sync a`, `sync b`, `compact a`, `fault b get tear`, `compact b` and `compact a`.
5. **A failed put isn't a setback, though NOTES.md says that a failed request is.** After
   `fault a put lose-reply` and four of `fault a get drop`, a sync with an edit has five failed requests
   in a row, yet goes on and succeeds. Only the read-back counts. That looks deliberate and is harmless,
   so should NOTES.md say it?

## 2027-01-08, a second look, at 451a693
**No bug found.** Question 6 comes closest, since a line that every rival has can vanish.

### What was tried
- About 730,000 merges of two rivals: every pair of texts of up to four lines from a few words, and
  some inside longer notes. They were judged by harm, and not by a model of the rules. No line was made
  up, no new words were lost, and a rival that changed nothing never altered the other's text. Both
  writers and a newcomer agreed after compaction. Question 6 came up only where lines repeat.
- Files between this program and the one from before merging (cff5b26), both ways. Old files open.
- A backlog of 20,000 change files: with the first hidden, torn twice over, deleted after the listing,
  and put back by late repeats. Each run ended with one file. Runs of 80,000 were stopped after 25 s.
- 400 rivals of a note, 200 compactions at once, 2,000 reinstalls, 2,000 hidden snapshots, 1,100,000
  empty notes and two texts of 3,000,000 lines. Each took 12 s or less. 400 compactions at once were
  stopped after 25 s, at 2.7 GB.
- A device that never comes back, a device named twice in a command, and Unicode spaces in bare words.

### For the owner to decide
These are numbered on from the first review's. None breaks a written rule.

6. **Where lines repeat, a merge can drop one that both rivals have, with no conflict.** Both devices
   remove Tuesday here, and a also spells out Monday. The note becomes `"Monday"`, where a user would
   expect `"Monday\ngym"`.

       devices a b
       write a week "Mon\ngym\nTue\ngym"
       sync a
       sync b
       write a week "Monday\ngym"
       write b week "Mon\ngym"
       sync a b
       sync a b

   If b writes `"Mon\ngym\nTue\nrest"` instead, it becomes `"Monday\nrest"`, so Tuesday's change takes
   the place of Monday's line. And from `"tea\nmilk\nmilk\neggs"`, the rivals `"green tea\nmilk\neggs"`
   and `"tea\nmilk\neggs"` merge with no milk at all. This follows the rule for ties in NOTES.md, by
   which each device removed a different copy, and the merging ticket allowed any fixed rule. Should an
   edit elsewhere in the note be able to decide which copy goes?
7. **A torn upload from a device that never comes back burdens every later sync.** Each makes three
   listings and downloads the damaged file three times. It's always reported as missing, and no
   compaction clears it out. Should there be a way to retire a device? The lines are `devices old new`,
   `write old t x`, `fault old put tear`, `start sync old`, `step old 2`, `crash old`, `write new u y`,
   `compact new`, `compact new` and `sync new`.
8. **A snapshot's name grows with every install that has ever sent an edit.** README.md asks for a new
   name at each reinstall. With UUIDs for names, the seventh makes the path's last part 272 bytes long.
   The simulation takes that, but many file systems stop at 255, and no snapshot could be put there.
   Should README.md give that limit?
9. **A device that still has the program from before merging can't read today's files.** It refuses
   even a file of fresh starts, just as it would a damaged one. README.md only says that old files
   still open. Should it say that all the devices have to be updated?
