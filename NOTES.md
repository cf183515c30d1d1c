# Notes

## Open questions
None.

## Rules that must always hold
1. A file is deleted only when a verified snapshot covers all its changes.
2. Two snapshots never justify deleting each other, and nor does a longer ring of them.
3. A file that's missing from a listing never counts as a deleted note.
4. Compaction leaves every note's text exactly the same.
5. What I wrote is never lost, unless someone who had seen it changed or deleted it.
6. Once storage behaves and lists every device's edits, all devices that then sync show the same
   notes. A sync reads before it sends, so that can take two rounds.
7. A sync ends with a file from its last listing unread only if it has read from three listings,
   crashed or given up. A file counts as read once the device has all its changes.
8. Another device's file that stays damaged or gone never keeps my sync from ending, or my edits from
   being sent.
9. A line that I add or change is never lost, unless someone who had seen that changed it, removed
   it, replaced the note or deleted it.
10. A merge shows only lines that its rivals have, unaltered, and none of them twice.
11. Devices that have the same edits show the same text, in whatever order those arrived and whatever
    has been compacted.
12. Once storage behaves and every edit is sent, one compaction leaves at most one file.
13. If storage goes on behaving and nobody edits after that, further compactions upload nothing, on
    any device.
14. If every rival has a line's words between the same landmarks, their merge has them there too, at
    least as often as the rival that has fewest. Empty lines don't count.
15. A merge never chooses the order of two lines for me, even empty ones, if one of its rivals had
    seen them both.

## Other rules
These are the ones that neither SPEC.md nor README.md gives.

### Writing and merging
- Only `\n` separates lines, so a `\r` is part of its line, and a line of spaces or of just `\r` isn't
  empty. A merge that leaves one empty line shows an empty text, which the next write takes to have no
  lines.
- If a write could keep as many lines in several ways, it keeps those that both texts begin with, and
  then those that they end with. It goes through the rest from the top, and keeps the next old and new
  lines if they're equal. Otherwise it passes over both, or else the old one, or else the new one,
  taking the first of those that still lets it keep as many.
- A fresh start adds all of its lines. A text that was written before notes could merge counts as one.
- Rivals show as one plain text only if all of them are identical. Otherwise they all go into the merge,
  even if they've survived a deletion, and a line that two of them added is there twice.
- If two devices change a line to the same words, each change counts until someone who has seen it
  changes or removes the line. So a merge lacks a line that both rivals have, if each has removed the
  change that the other kept.
- Only the lines that a merge shows have a say in its order. It's built from the top: of the lines
  that could come next, it takes the one whose adder's name sorts first.
- Old texts and removed lines don't pile up. After three devices take turns at 10,000 synced writes,
  in a note of at most 20 lines of 20 bytes, a calm compaction leaves under 5,000 bytes.

### Syncing and compacting
- A device has one job at a time. Starting another first finishes the one that's paused.
- A device is taken to save its own data in one piece after each edit and before each request, so a
  crash loses nothing but its job.
- A job gives up after five setbacks in a row, each a failed request or an upload that didn't read
  back. A put, failed or not, neither counts nor ends the row, since reading it back shows whether it
  arrived. Any other answer ends it, even that a listed file is gone or damaged. The report says if a
  job gave up, and the next one takes up what's left. It skips a try number or a generation if the last
  setback was an upload that didn't read back.
- Only the files in a sync's latest listing can make it list again. If that listing leaves out a file
  that was gone or damaged before, the file's changes just stay missing.
- Change files beyond a gap are read and shown at once.
- An edit that's made after a compaction's sync isn't in its snapshot, and waits for the next sync.
- A compaction writes no snapshot that would cover no change file.
- Any download can verify a snapshot, even a sync's, and the device remembers that after a crash. Having
  written it, or having all its changes from other files, isn't enough. If the one that a compaction
  means to reuse fails, it doesn't try the next best, which couldn't clear out the bad one (rule 12).
- A damaged file is deleted by the same rule as a whole one. A file that a lagging listing left out, or
  that a late put brought back, stays until the next compaction.
- A file whose name no device would write is never read or deleted.

### Scripts and the simulation
- Wherever devices' names settle a tie, they're sorted by ASCII.
- Deleting a note that the device doesn't show prints a line, and the script goes on.
- Only listings lag: they go by each file's latest put or delete whose lag is over. A get always sees
  what storage holds.
- Half a surrogate pair, such as `"\ud83d"`, is a mistake in the script.
