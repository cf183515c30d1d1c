#!/bin/sh
# Three devices take turns at 10,000 synced writes that add, change and remove lines, in a note of up
# to 20 lines of 20 bytes. A calm compaction then has to leave under 5,000 bytes. The devices' names
# are long, and each writes once more without syncing, so that the snapshot has three rivals.
set -eu

awk 'function fresh_line() { return sprintf("%020d", ++made) }
function write(device,   text, i) {
  for (i = 0; i < count; i++) text = text (i ? "\\n" : "") line[i]
  print "write", device, "list \"" text "\""
}
BEGIN {
  srand(1)
  for (d = 0; d < 3; d++) name[d] = "a-device-with-rather-a-long-name-" d
  all = name[0] " " name[1] " " name[2]
  print "devices", all
  for (count = 0; count < 20; count++) line[count] = fresh_line()
  for (turn = 0; turn < 10000; turn++) {
    for (i = int(rand() * count); i < count - 1; i++) line[i] = line[i + 1]
    at = int(rand() * count)
    for (i = count - 1; i > at; i--) line[i] = line[i - 1]
    line[at] = fresh_line()
    line[int(rand() * count)] = fresh_line()
    print "sync", name[turn % 3]
    write(name[turn % 3])
    print (turn % 100 ? "sync" : "compact"), name[turn % 3]
  }
  print "sync", all
  for (d = 0; d < 3; d++) {
    was = line[d]
    line[d] = fresh_line()
    write(name[d])
    line[d] = was
  }
  print "sync", all "\nsync", all "\ncalm\ncompact", name[0]
}' > script
"$PROGRAM" script > out

test "$(grep -c '(merged from .*-0, .*-1, .*-2)$' out)" = 3
bytes=$(sed -n 's/^storage: 1 file, \([0-9,]*\) bytes.*/\1/p' out | tr -d ,)
test "$bytes" -lt 5000
