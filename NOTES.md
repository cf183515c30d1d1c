# Notes

## Open questions
The spec is silent on these, so each has a choice that the owner may want to change.

- **What if two devices edit a note without seeing each other's edit?** Both texts are kept, as a
  conflict, until someone who has seen both edits the note. An edit survives a deletion that didn't
  see it.
- **What does a crash lose?** The sync or compaction that was under way, and nothing else. A device
  is taken to save its own data in one piece after each edit and before each request. One that loses
  its disk, or is restored from a backup, has to join again under a new name.
- **What makes a snapshot "verified"?** The device that wrote it has read it back from storage,
  whole, and found exactly the notes that it meant to write.
- **Can storage lose a file by itself?** No. An upload may be cut short, but a file that arrived
  whole stays until it's deleted.

## Rules that must always hold
1. A file is deleted only when a verified snapshot covers all its changes.
2. Two snapshots never justify deleting each other, and nor does a longer ring of them.
3. A file that's missing from a listing never counts as a deleted note.
4. Compaction leaves every note's text exactly the same.
5. What I wrote is never lost, unless someone who had seen it changed or deleted it.
6. Once storage behaves and every device has synced, they all show the same notes.
