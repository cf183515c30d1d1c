# Notes

## Open questions
None.

## Rules that must always hold
1. A file is deleted only when a verified snapshot covers all its changes.
2. Two snapshots never justify deleting each other, and nor does a longer ring of them.
3. A file that's missing from a listing never counts as a deleted note.
4. Compaction leaves every note's text exactly the same.
5. What I wrote is never lost, unless someone who had seen it changed or deleted it.
6. Once storage behaves and lists every device's edits, all devices that then sync show the same
   notes. A sync reads before it sends, so that can take two rounds.
7. A sync ends with a file from its last listing unread only if it has read from three listings,
   crashed or given up. A file counts as read once the device has all its changes.
8. Another device's file that stays damaged or gone never keeps my sync from ending, or my edits from
   being sent.
9. A line that I add or change is never lost, unless someone who had seen that changed it, removed
   it, replaced the note or deleted it.
10. A merge shows only lines that its rivals have, unaltered, and none of them twice.
11. Devices that have the same edits show the same text, in whatever order those arrived and whatever
    has been compacted.
12. Once storage behaves and every edit is sent, one compaction leaves at most one file.
13. If storage goes on behaving and nobody edits after that, further compactions upload nothing, on
    any device.
14. If every rival has a line's words between the same landmarks, their merge has them there too, at
    least as often as the rival that has fewest. Empty lines don't count.
15. A merge never chooses the order of two lines for me, if one of its rivals had seen them both.

## Other rules
- Texts of a note that were written without seeing each other are rivals, until someone who has seen
  them edits the note. They merge line by line, or else are all shown, as a conflict. An edit survives
  a deletion that didn't see it.
- Rivals show as one plain text only if all of them are identical. If just some are, they all merge,
  and a line that two of them added is there twice.
- Rivals that survive a deletion still merge, and the next write starts afresh.
- Only `\n` separates lines, so a `\r` is part of its line. A merge that leaves one blank line shows
  an empty text, which the next write takes to have no lines.
- If a write could keep as many lines in several ways, it keeps those that both texts begin with, and
  then those that they end with. It goes through the rest from the top, and keeps the next old and new
  lines if they're equal. Otherwise it passes over both, or else the old one, or else the new one,
  taking the first of those that still lets it keep as many.
- If two devices change a line to the same words, each change counts until someone who has seen it
  changes or removes the line.
- A merge that would lack a landmark is a conflict, since its stretches wouldn't match the rivals'. That
  happens if two devices change a line to the same words, and each rival has removed the other change.
- Only the lines that a merge shows have a say in its order. It's built from the top: of the lines
  that could come next, it takes the one whose adder's name sorts first, by ASCII. A fresh start adds
  all of its lines.
- Empty lines count for rule 15, though not for rule 14. A line of spaces, or of just `\r`, isn't empty.
- A text that was written before notes could merge counts as a fresh start.
- Old texts and removed lines don't pile up. After three devices take turns at 10,000 synced writes,
  in a note of at most 20 lines of 20 bytes, a calm compaction leaves under 5,000 bytes.
- A crash loses the sync or compaction that was under way, and nothing else. A device is taken to save
  its own data in one piece after each edit and before each request.
- A snapshot is "verified" for a device once that device has downloaded it whole, and found exactly
  the notes that it has from the same change files. It makes no difference who wrote it, or in what
  order a note's rivals are stored. The device remembers that, even after a crash.
- Storage loses no file by itself. An upload may be cut short, but a file that arrived whole stays
  until it's deleted.
- A job gives up after five setbacks in a row, each a failed request or an upload that didn't read
  back. The report says so, and the next job takes up what's left. A failed put isn't one by itself,
  since reading it back shows whether it arrived.
- A listed file that's gone or damaged isn't a setback. Like a whole one, it ends a row of them.
- Only the files in a sync's latest listing can make it list again. If that listing leaves out a file
  that was gone or damaged before, the file's changes just stay missing.
- A device has one job at a time. Starting another first finishes the one that's paused.
- Change files beyond a gap are read and shown at once, but no snapshot covers them until it's filled.
- An edit that's made after a compaction's sync isn't in its snapshot, and waits for the next sync.
- A compaction reuses a snapshot in its sync's last listing that covers exactly the change files that
  a new one would. Of several it takes the latest generation, and then the author whose name sorts
  last, by ASCII. If there's none it writes its own, unless that would cover no change file.
- A snapshot has to be verified before it's reused (rule 1). So a device downloads one that it hasn't
  yet had whole, even if it has all its changes from other files, or wrote it itself.
- If that download is gone, damaged or has other notes, the compaction writes its own snapshot. It
  doesn't try the next best one, which couldn't clear out the damaged one (rule 12).
- A damaged file is deleted by the same rule as a whole one. One that a lagging listing left out, or
  that a late put brought back, stays until the next compaction.
- A file whose name no device would write is never read or deleted.
- Deleting a note that the device doesn't show prints a line, and the script goes on.
- A deleted note's title stays in snapshots for good, without its text, so that an old file can't
  bring it back.
- Only listings lag: they go by each file's latest put or delete whose lag is over. A get always sees
  what storage holds.
- Half a surrogate pair, such as `"\ud83d"`, is a mistake in the script.
- Nothing after the device in a `hide` path is checked, not even a doubled `/`. So a slip there hides
  nothing, and the script goes on.
