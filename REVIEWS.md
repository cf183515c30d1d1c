# Reviews

## 2027-01-08, at df428bf
**No bug found.**

### What was tried
- 20,000 random scripts on two to six devices, against a second simulation that merges from each note's
  full history. They had line edits, deletions, paused jobs, crashes, every fault, lags and hidden
  files. Every trace and report matched. No file was deleted without a whole snapshot of it, one calm
  compaction left one file, and later ones uploaded nothing.
- 3,000 more with random faults of up to 100% and random lags. Every device ended with every edit.
- The given cases. All match, apart from the two old ones that the last ticket turned.
- Odd scripts and options: empty, CR LF, a byte order mark, bad UTF-8, control characters, `#` and
  quotes in words, the largest numbers, a link, a folder, and the program's own output.
- Large runs: a 50 MB note, 200,000 notes, 100 devices, 300 shuffles of 2,000 lines, and a year of
  nightly compactions of 400 KB. Each took about 2 s or less. 10,000 synced writes with no compaction
  took 20 s, four times as long as 5,000, since each listing names every file.

### For the owner to decide
None of these loses an edit. The first four follow NOTES.md.

1. **A merge can swap two lines that nobody moved.** This shows `"open it slowly\nunplug it first"`,
   with no conflict. Neither rival has both lines, so the adders' names decide. Should it conflict?

       devices phone laptop
       write phone steps "unplug it"
       sync phone
       sync laptop
       write laptop steps "unplug it\nopen it"
       sync laptop
       sync phone
       write phone steps "unplug it first"
       write laptop steps "open it"
       write laptop steps "open it slowly"
       sync phone laptop
       sync phone laptop

2. **A line that showed once can double when another line changes.** From a shared `"milk"`, a and b
   each write `"milk\neggs"` and sync, and both show that. Then c's `"oat milk"` arrives, and the note
   becomes `"oat milk\neggs\neggs"`. Should identical rivals count as one in a merge too?
3. **A deleted note's title stays in storage for good.** After 10,000 notes are written and deleted, a
   compaction leaves 428,931 bytes for no notes. Anyone who can read the storage can read those titles,
   and every new snapshot uploads them again. Is that acceptable?
4. **One torn download costs a whole upload.** Here b replaces a's good snapshot with a copy, which a
   then downloads. Should b try its download again first? The lines are `devices a b`, `write a t x`,
   `sync a`, `sync b`, `compact a`, `fault b get tear`, `compact b` and `compact a`.
5. **A failed put isn't a setback, though NOTES.md says that a failed request is.** After
   `fault a put lose-reply` and four of `fault a get drop`, a sync with an edit has five failed requests
   in a row, yet goes on and succeeds. Only the read-back counts. That looks deliberate and is harmless,
   so should NOTES.md say it?
