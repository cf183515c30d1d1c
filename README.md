# notesync

This program is for a developer who wants a notes app to sync without running a server. It has the
rules by which devices share notes through storage that can only put, list, get and delete files. The
command tries those rules on simulated devices, from a script of edits, syncs, crashes and faults. It
then reports each device's notes, the files that it's missing and the storage that's used.

When a device *syncs*, it reads the files that are new to it, and uploads its own edits in a numbered
*change file*. Any device may also *compact*: it combines change files into one *snapshot*, and deletes
the files that the snapshot covers. Meanwhile listings may lag, requests may fail or repeat, and an
upload may be *torn*, which means that it's cut short and leaves a damaged file.

It's proved that a file is only deleted once a snapshot has all its changes, that a file which is missing
from a listing never deletes a note, and that compacting alters no text. It's only tested that syncing
gets every edit to every device, and that a merged text has lost no line.
[What's proved](#whats-proved) and [What's only tested](#whats-only-tested) have the details.

## A first run
This script is in examples/first.txt.

    devices phone laptop
    write phone list "milk\neggs"
    sync phone
    sync laptop

    # Each changes a different line, and the laptop's upload is cut short.
    write phone list "oat milk\neggs"
    write laptop list "milk\n6 eggs"
    fault laptop put tear
    sync laptop
    report

    compact phone
    sync laptop

Build the program with `stet build`, which writes tmp/main, and then run the script.

    tmp/main examples/first.txt

It prints the report that the script asks for, and another at the end.

    == report at tick 10
    phone: 1 note
      "list" = "oat milk\neggs"
      unconfirmed edits: "list"
      missing files: none
      unseen files: changes/laptop/1
    laptop: 1 note
      "list" = "milk\n6 eggs"
      missing files: none
    storage: 3 files, 284 bytes (peak 284 bytes)
      changes/laptop/1/try-1: 65 bytes, damaged
      changes/laptop/1/try-2: 130 bytes
      changes/phone/1/try-1: 89 bytes
    == report at tick 23
    phone: 1 note
      "list" = "oat milk\n6 eggs" (merged from laptop, phone)
      missing files: none
    laptop: 1 note
      "list" = "oat milk\n6 eggs" (merged from laptop, phone)
      missing files: none
    storage: 1 file, 204 bytes (peak 610 bytes)
      snapshots/phone/1/laptop=1,phone=2: 204 bytes

In the first report, the laptop has found its upload torn and sent it again, and the phone has yet to
see it. In the second, both show the two edits merged, and one snapshot has replaced all the files.

The other examples show harder cases, and the command's three options.

    tmp/main examples/gap.txt             # a listing leaves a file out during a compaction
    tmp/main --no-sizes examples/gap.txt  # the same reports, with no byte counts
    tmp/main --trace examples/race.txt    # two compactions and a crash, request by request
    tmp/main --seed 7 examples/storm.txt  # random faults and lags, the same for the same seed

With no file, the command reads standard input. It exits with 1 for a mistake in the script, and with 2
for a wrong option or a file that can't be read. In both cases nothing runs.

## Scripts
Each line has a command, and `#` starts a comment. Quote a word that has spaces as a JSON string, as
in `write phone "to do" "milk\neggs"`. Time is counted in ticks, and each request takes one.

| Command | What it does |
|-|-|
| `devices NAME...` | Adds devices, at any point. A name has ASCII letters, digits, `-` and `_` |
| `write DEVICE TITLE TEXT` | Creates or replaces a note, on that device alone |
| `delete DEVICE TITLE` | Deletes a note |
| `sync DEVICE...` | Syncs the devices at the same time. They take turns, with a request each |
| `compact DEVICE...` | The same, and each goes on to compact |
| `start sync DEVICE...`, `start compact DEVICE...` | Begins that job, and leaves it paused |
| `step DEVICE [COUNT]` | Lets a paused job make a request, or several |
| `finish DEVICE...` | Runs paused jobs to their ends |
| `crash DEVICE` | The device forgets its job, and restarts from its own disk |
| `fault DEVICE REQUEST FAULT` | Spoils the device's next `put`, `list`, `get` or `delete`. Several of these queue up |
| `faults PERCENT` | Gives that share of all requests a random fault |
| `lag TICKS [MOST-TICKS]` | Sets how long listings take to show a put or a delete, or a range to draw that from |
| `hide PATH`, `unhide` | Leaves a file or folder, such as `changes/phone/2`, out of listings, or ends all that |
| `calm` | Ends all faults, lag and hiding from here on. What's already late still takes its time |
| `wait TICKS` | Lets time pass. Ticks go up to 1,000,000,000 here and elsewhere |
| `report` | Prints a report. There's always one at the end |

A `hide` path's first part has to be `changes` or `snapshots`. Its second, if it has one, has to be a
device that the script has added by then. It may end with one `/`. The rest isn't checked, since the
file may come later. So a slip there hides nothing, and the script goes on.

| Fault | What happens to the request |
|-|-|
| `drop` | It fails, and never arrives |
| `lose-reply` | It's carried out, but seems to fail |
| `delay [TICKS]` | It seems to fail, and is carried out later, by default after 10 ticks |
| `repeat [TICKS]` | It's carried out now, and again later |
| `tear` | Half of the upload, download or listing is lost, and nobody is told. A delete is unharmed |

## Reports
A report gives each device's notes, and then the files that storage really holds, whatever a listing
would say. A device's *missing files* are the change files that it knows of, from a listing or a gap in
the numbers, but hasn't read. The report also gives any *unseen files*, which the device has had no hint
of, and any *unconfirmed edits*, which it hasn't read back from storage. Titles and texts are JSON
strings, with escapes for control characters and marks that change the text's direction.

With `--no-sizes`, storage is reported as `storage: 3 files`, and each file by its path, followed by
`, damaged` if it is. A download that has contents, whole or not, is traced as `-> found`.

## Merging
Texts of a note that were written without seeing each other are *rivals*. They stay rivals until someone
who has seen them edits the note. They merge line by line, and the report names their writers, as it
does in the first run above. An edit survives a deletion that didn't see it.

- **A write** is compared with the text that its device shows, and keeps as many lines as it can.
  Around those it changes lines from the top, and removes or adds the rest.
- **It starts afresh** instead if the device shows no such note, a conflict, a text that survived a
  deletion or identical rivals, or if either text has over 2,000 lines.
- **A merge** applies each rival's additions, changes and removals. A changed line survives a removal
  that didn't see the change. Nothing is sent for a merge, and the next write replaces all its rivals.
- **A conflict** shows the rivals' whole texts. There's one if they've changed a line to different
  words, if they go back to different fresh starts, or if no order of the lines fits them all. The next
  two rules give ordinary conflicts too.
- **A merge can't drop a line that all its rivals have in the same stretch.** A line is a *landmark* if
  all the rivals have it, as the same line and with the same words, and none has those words twice.
  Landmarks divide each rival, and the merge, into matching *stretches*: before, between and after them.
  There's a conflict if a stretch of the merge would have a line's words fewer times than each of the
  rivals has them in that stretch, or if the merge would lack a landmark. Empty lines aren't counted,
  and aren't landmarks. So from `"Mon\ngym\nTue\ngym"`, the rivals `"Monday\ngym"` and `"Mon\ngym"`
  conflict, since each is taken to have removed a different `gym`.
- **A merge can't choose the order of two lines that one rival has seen.** Rivals *settle* the order of
  two of a merge's lines if one rival has both, or if it follows from their orders through other lines
  of the merge. There's a conflict if they leave two lines unsettled, and one rival has seen both. A
  rival has seen each line that was added by it or by a write that it had seen, even one that it no
  longer has. Other unsettled lines are ordered by the names of the devices that added them.

**A merge can still differ from what you meant where lines repeat or were removed,** since a write only
gives the new text, and not which lines you changed or removed. Some merges that would have been right
are conflicts, too.

NOTES.md says how ties are settled. Files that were written before notes could merge still open.

## Limits for an app that uses these rules
- **The app has to give a new name to a device that's reinstalled or restored from a backup.
  Otherwise edits can be lost without warning.** The program doesn't name installs by itself.
- **Only the devices may write to their storage.** A file name of the right form is believed, and a
  forged one with a huge number would stop every device that lists it.
- **A deleted note's title stays in storage for good,** where anyone who can read the storage can read
  it. Snapshots keep it, without its text, so that an old file can't bring the note back.
- **Every device has to be updated.** The program from before merging takes today's files for damaged
  ones. One that merges by older rules reads them, but may show a merge where today's shows a conflict.
- **Device names should be short.** A snapshot's name grows with each device that has ever sent an
  edit. With seven UUIDs for names, its last part is 272 bytes, and many file systems stop at 255.
- **A device that never comes back may leave a torn change file.** That file is reported as missing for
  good, and every later sync makes three listings and downloads it three times.

## How it works
- **A sync** lists the files, reads the new ones, puts the device's edits in its next numbered change
  file, and reads that back. A deletion is an edit like any other.
- **A sync tries again** if a listed file was gone or damaged, and after the other files it still
  lacks another device's change that this one covers. It reads from three listings at most, not counting
  any that fail. Then it sends its own edits, and whatever it still lacks is reported as missing.
- **No name is used twice.** A second try gets a new one, so a late or torn upload can't overwrite a
  good file, and a late delete can't hit a newer one.
- **A compaction** syncs, and puts a snapshot of each device's change files up to the first gap. Its
  name says how many of them it covers. The device *verifies* it, by reading it back and comparing it
  with what it meant to write. It then lists again, and deletes what the snapshot supersedes.
- **It reuses a snapshot instead,** whoever wrote it, if its sync's last listing names one of exactly
  those change files. Of several it takes the latest generation, and then the author whose name sorts
  last. It then uploads none, but still lists again and deletes what that one supersedes.
  A device that has never had the file whole first downloads it and compares it with its own notes,
  since a torn upload has a good name too. If it's gone, is damaged or has other notes, the device
  writes its own.
- **A snapshot supersedes** the change files that it covers, and any snapshot that covers only a part
  of those. Of two that cover the same, the later generation wins, and then the later author's name.
  Two that each have something of their own both stay, until a later one covers both.
- **Each line is saved with** the write that added it and those that gave it its words. If a rival has
  seen such a write and doesn't have it, the line has since been changed or removed. So a merge needs
  no old texts or removed lines, and none are kept.

## Where the code is
- src/device.stet has the rules that a device follows, and does no input or output. src/names.stet and
  src/compaction.stet decide what may be reused or deleted.
- src/notes.stet decides which version of a note replaces which, and src/views.stet what the user sees.
- src/writing.stet decides what a write is compared with, and lists the reasons to start afresh.
  src/comparison.stet and src/lines.stet work out what the write does, and src/lineage.stet saves that.
- src/merging.stet merges rivals, and lists the reasons for a conflict. It has src/landmarks.stet check
  for a dropped line, and src/settling.stet for a guessed order.
- The simulation is in src/storage.stet, src/network.stet and src/world.stet.
- Nothing in src/proofs/ runs. A module's tests are beside it, src/cases/ has whole scripts with their
  output, by subject, and the scripts in test/ run the built program.

To check all that follows, run `stet prove --thorough` and then `stet test --thorough --scripts`.

## What's proved
### For every run
These hold after each request, for any script, number of devices, faults, lags and crashes that the
simulation allows. They're proved of the code that runs, and src/proofs/rules.stet states them,
apart from the last, which is in src/proofs/reading.stet.

- From the moment that a device asks to delete a file, storage always has another file, a snapshot of
  all its changes, that a device has downloaded whole. So compactions can't undo each other, even
  if one reuses a snapshot that has since been deleted.
- Whatever the listings leave out, a device has each edit in the files that it has read, or a later
  one that replaces it. Every text and deletion that it has is one that the script made.
- A snapshot that decodes has exactly those edits in its change files that no other in them replaces,
  with their titles and texts unchanged.
- Each edit, or a later one that replaces it, is either waiting on its device to be sent, or in a
  whole file in storage. An edit replaces just those that its device had seen, directly or through an
  edit that replaced them.
- Once every device has sent its edits, one that has read all their files has exactly the edits that
  nobody replaced.
- Once a sync has finished reading, the device has read all of the other devices' changes that the
  names in its last listing cover, unless it has had three listings, crashed or given up.

The proofs keep a record that the program doesn't: each edit (src/proofs/edits.stet), each change file
(src/proofs/ledger.stet), each request and a sync's listings. src/proofs/runs.stet and
src/proofs/tracing.stet show that every step keeps the devices and storage in agreement with it.

### For every call
#### Deleting and reusing files
- A device only asks to delete a file that a verified snapshot supersedes. Verifying is a check that's
  made when a snapshot is downloaded: it has to hold exactly the notes that the device has from the
  same change files, though a note's rivals may be in any order.
- No two snapshots supersede each other, and nor does a ring of them.
- If its sync's last listing names a snapshot of the same change files, a compaction puts none of its
  own, unless it has just asked for one to verify. That it then puts one only if that download was gone
  or damaged is only tested.
- The snapshot that's picked for reuse is a listed one of exactly those change files, with the latest
  generation and then the last author. It supersedes every other file in that listing that a new one
  would. Picking it uses up no generation. That the compaction then goes by it is only tested.

#### Syncing and editing
- A listing, a failed request or a file that's not found never changes a device's notes. Nor does
  putting a snapshot, reading it back, checking one for reuse or deleting files.
- Unless the request fails, each of a sync's listings and downloads brings it nearer the end of its
  reading, even if a file is gone or damaged. It then goes on to send its edits, if it has any.
- Reading a file keeps each text that the device had, and each that the file has, unless a later edit
  has replaced it. It never makes up or alters a text, or keeps one beside its replacement.
- A write leaves the note with just that text, a deletion leaves it with none, and neither changes
  another note.
- The list of notes that a report is made from has each note that the device holds a text of, and no
  other. A note that isn't merged has exactly its whole texts, and only texts that differ are merged.

#### Merging
- A write that's compared leaves each of its lines exactly as it was, or marks it as its own.
- A merge keeps an addition or a change if some rival has it, unless another has seen it and no longer
  has it. It keeps nothing else.
- Each line that it keeps is a line of one of the note's texts, unaltered, and is kept once. Equal
  lines that two devices added are different lines, so both stay.
- It has every landmark. If every rival has a line's words in a stretch, the merge has them there too,
  at least as often as the rival that has fewest. Empty lines don't count. This is checked on every
  merge, and the check is proved to give a conflict just if it wouldn't hold.
- If one rival has seen two of a merge's lines, they're in an order that the rivals settle. This too is
  checked on every merge, and the check is proved to let no other order through. That it refuses
  nothing more is only tested.
- **The steps around those are only tested, so it isn't proved that the text you see has lost no line.**
  They are splitting texts into lines, pairing old lines with new ones, saving which write each line
  came from, giving the merge all of a note's rivals, and joining its lines into a text.

#### Files
- Different files have different paths. Notes that are written to a file read back exactly the same.
- A file that was cut short never decodes.

### Where the proofs stop
They say nothing of a run that panics, and don't say that a request ever succeeds or that a whole job
ends. Their storage is the simulation's, which may cut a file short, but never alters its bytes or
loses it. Their crash loses only the job under way. Two things are checked at run time, though the
script's reader has refused them already: a device's name has to fit in a path, and mustn't be taken.

Where a rule speaks of what a listing names, it means the paths that the device recognizes. That it
recognizes every path that a device writes is only tested.

`stet prove` also lists as assumed that the proofs' record can be worked out. For that it repeats two
things that a device has just done: decoding a reply, and making an edit. In the same way, the claims
on a report's notes repeat the merge that was just made for it.

## What's only tested
Tests check each of these, and no proof does.

- A file whose bytes were altered is refused.
- The rest of merging follows the rules above: when a write starts afresh, how a merge orders its lines,
  which writers it names, and that rivals conflict only when those rules say so.
- No line is lost over a whole run, and devices with the same edits show the same merged text.
- Old texts and removed lines don't pile up, and old files still open.
- Uploads arrive, whole files get read, and so all devices end up with the same notes.
- A job gives up only after the five setbacks that NOTES.md describes.
- A compaction writes a snapshot if it has none to reuse, and clears out what it can.
- A whole snapshot passes its check, and a device doesn't download it again to reuse it.
- One calm compaction leaves at most one file, and further ones upload nothing.
- A sync doesn't list again when it has no need to.
- Scripts are read as described, and reports print the notes in order, with the right missing files and
  storage use.
- The simulation has the faults and lags that a script asks for.

src/world.tests makes random runs of three devices, with any titles and texts. After every request, it
compares the devices and storage with three slow models, which share no code with the program.
src/model.tests says what each device and file should hold, and src/line_model.tests works out each
merge from all the edits behind it. src/job_model.tests says which files a device is missing, just when
a sync lists again, and whether a compaction reuses, downloads or puts a snapshot.

src/views.tests compares merges with the models too, on up to five devices whose edits arrive out of
order. src/device.tests tries every order of two compactions' requests, from the ends of their syncs
onward. test/large.sh runs 100,000 edits, test/pileup.sh measures storage after 10,000 writes to one
note, and test/long_notes.sh merges twenty rivals of 2,000 lines.
