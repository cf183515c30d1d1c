# notesync

Rules by which devices sync notes through storage that can only put, list, get and delete files,
with no server to coordinate them. The command runs those rules on a simulated network, from a script
of edits, syncs, crashes and faults. It reports each device's notes, its missing files and the
storage that's used.

    stet build                            # writes tmp/main
    tmp/main examples/gap.txt             # a listing leaves a file out during a compaction
    tmp/main --trace examples/race.txt    # two compactions and a crash, request by request
    tmp/main --seed 7 examples/storm.txt  # random faults and lags, the same for the same seed

With no file, it reads standard input. It exits with 1 for a mistake in the script, and with 2 for a
wrong option or a file that can't be read. In both cases nothing runs.

## Scripts
Each line has a command, and `#` starts a comment. Quote a word that has spaces as a JSON string, as
in `write phone "to do" "milk\neggs"`. Time is counted in ticks, and each request takes one.

| Command | What it does |
|-|-|
| `devices NAME...` | Adds devices, at any point. A name has ASCII letters, digits, `-` and `_` |
| `write DEVICE TITLE TEXT` | Creates or replaces a note, on that device alone |
| `delete DEVICE TITLE` | Deletes a note |
| `sync DEVICE...` | Syncs the devices at the same time. They take turns, with a request each |
| `compact DEVICE...` | The same, and each goes on to compact |
| `start sync DEVICE...`, `start compact DEVICE...` | Begins that job, and leaves it paused |
| `step DEVICE [COUNT]` | Lets a paused job make a request, or several |
| `finish DEVICE...` | Runs paused jobs to their ends |
| `crash DEVICE` | The device forgets its job, and restarts from its own disk |
| `fault DEVICE REQUEST FAULT` | Spoils the device's next `put`, `list`, `get` or `delete`. Several of these queue up |
| `faults PERCENT` | Gives that share of all requests a random fault |
| `lag TICKS [MOST-TICKS]` | Sets how long listings take to show a put or a delete, or a range to draw that from |
| `hide PATH`, `unhide` | Leaves a file or folder, such as `changes/phone/2`, out of listings, or ends all that |
| `calm` | Ends all faults, lag and hiding from here on. What's already late still takes its time |
| `wait TICKS` | Lets time pass. Ticks go up to 1,000,000,000 here and elsewhere |
| `report` | Prints a report. There's always one at the end |

| Fault | What happens to the request |
|-|-|
| `drop` | It fails, and never arrives |
| `lose-reply` | It's carried out, but seems to fail |
| `delay [TICKS]` | It seems to fail, and is carried out later, by default after 10 ticks |
| `repeat [TICKS]` | It's carried out now, and again later |
| `tear` | Half of the upload, download or listing is lost, and nobody is told. A delete is unharmed |

## Reports
This is part of the first report from examples/gap.txt.

    laptop: 2 notes
      "idea" = "a boat"
      "list" = "milk"
      missing files: changes/phone/2
    storage: 3 files, 227 bytes (peak 300 bytes)
      changes/phone/2/try-1: 73 bytes
      changes/phone/3/try-1: 75 bytes
      snapshots/laptop/1/phone=1: 79 bytes

*Missing files* are those that the device knows of, from a listing or a gap in the numbers, but hasn't
read. A report also has *unseen files*, which the device has had no hint of, and *unconfirmed edits*,
which it hasn't read back from storage, if there are any. Storage is shown as it really is.

## How it works
- **A sync** lists the files, reads the new ones, puts the device's edits in its next numbered change
  file, and reads that back. A deletion is an edit like any other.
- **No name is used twice.** A second try gets a new one, so a late or torn upload can't overwrite a
  good file, and a late delete can't hit a newer one.
- **A compaction** syncs, and puts a snapshot of each device's change files up to the first gap. Its
  name says how many of them it covers. The device reads it back, compares it with what it meant to
  write, lists again and deletes what the snapshot supersedes.
- **A snapshot supersedes** the change files that it covers, and any snapshot that covers only a part
  of those. Of two that cover the same, the later generation wins, and then the later author's name.
  Two that each have something of their own both stay, until a later one covers both.

src/device.stet has the rules that a device follows, and does no input or output. src/names.stet and
src/compaction.stet decide what may be deleted, and src/notes.stet merges notes. The simulation is in
src/storage.stet, src/network.stet and src/world.stet.

## What's proved
- A device only asks to delete a file that a verified snapshot supersedes. By their names, that
  snapshot covers every change file that the deleted one does. Verifying is a check that's made on
  each compaction: what storage returned has to hold exactly the notes that the device has read.
- No two snapshots supersede each other, and nor does a ring of them.
- If the verified snapshot, or one that supersedes it, is in storage, then such a deletion leaves
  every file either there or superseded by one that is. This is proved for one deletion from any set
  of names, and not for whole runs.
- A listing, a failed request or a file that's not found never changes a device's notes. Nor does
  putting a snapshot, reading it back or deleting files.
- Whatever a device reads, each text that it holds stays exactly as it is, or gives way to a later
  edit or deletion that had seen it. A merge never makes up or alters a text.
- Notes that are written to a file read back exactly the same.

## What's only tested
- That a snapshot has exactly the texts of the change files that its name covers, and so that a new
  device reads the same notes before and after a compaction.
- That edits arrive, that no name is used twice, that damaged files are noticed, and that all devices
  end up with just the texts that nobody replaced.
- What the proofs rest on: that an edit records just the edits that its device had seen, and that
  different names have different paths.
- Missing files, scripts, reports and the simulation itself.

src/world.tests checks the rules in NOTES.md after every request of random runs with three devices.
src/device.tests tries every order of two compactions' requests, from their snapshots' puts onward,
and test/large.sh runs 100,000 edits.
