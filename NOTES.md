# Notes

## Open questions
The spec is silent on these, so each has a choice that the owner may want to change.

- **What if two devices edit a note without seeing each other's edit?** Both texts are kept, as a
  conflict, until someone who has seen both edits the note. An edit survives a deletion that didn't
  see it.
- **What does a crash lose?** The sync or compaction that was under way, and nothing else. A device
  is taken to save its own data in one piece after each edit and before each request. One that loses
  its disk, or is restored from a backup, has to join again under a new name. Under its old
  one, a new edit can be confirmed and then silently left out of a snapshot. Should each install get
  a name of its own automatically?
- **What makes a snapshot "verified"?** The device that wrote it has read it back from storage,
  whole, and found exactly the notes that it meant to write.
- **Can storage lose a file by itself?** No. An upload may be cut short, but a file that arrived
  whole stays until it's deleted.
- **Can anything but the devices write to storage?** No script can, so a name of the right form is
  believed. A forged one with a huge number would stop every device that lists it. Storage that's
  shared with others would need limits on those numbers.
- **Should a sync try again when a listed file is gone or arrives damaged?** It passes over the file,
  and reports its changes as missing until a later sync. Listing again would catch up sooner.
- **Is it a mistake to `hide` a path that matches no file?** No, since the file may come later. So a
  misspelled path hides nothing, and the script goes on.

## Rules that must always hold
1. A file is deleted only when a verified snapshot covers all its changes.
2. Two snapshots never justify deleting each other, and nor does a longer ring of them.
3. A file that's missing from a listing never counts as a deleted note.
4. Compaction leaves every note's text exactly the same.
5. What I wrote is never lost, unless someone who had seen it changed or deleted it.
6. Once storage behaves and lists every device's edits, all devices that then sync show the same
   notes. A sync reads before it sends, so that can take two rounds.

## Other rules
- A job gives up after five setbacks in a row, each a failed request or an upload that didn't read
  back. The report says so, and the next job takes up what's left.
- A device has one job at a time. Starting another first finishes the one that's paused.
- Change files beyond a gap are read and shown at once, but no snapshot covers them until it's filled.
- An edit that's made after a compaction's sync isn't in its snapshot, and waits for the next sync.
- A compaction always writes a new snapshot, unless it would cover no change file.
- A damaged file is deleted by the same rule as a whole one. One that a lagging listing left out, or
  that a late put brought back, stays until the next compaction.
- A file whose name no device would write is never read or deleted.
- Devices that write the same text without seeing each other's edit have no conflict.
- Deleting a note that the device doesn't show prints a line, and the script goes on.
- A deleted note's title stays in snapshots for good, without its text, so that an old file can't
  bring it back.
- Only listings lag: they go by each file's latest put or delete whose lag is over. A get always sees
  what storage holds.
- Half a surrogate pair, such as `"\ud83d"`, is a mistake in the script.
