#!/bin/sh
# Runs 100,000 edits of 5,000 notes through the built program, $PROGRAM, with faults, crashes and
# overlapping compactions. Each note has one writer, so its last edit is what everyone must show.
set -eu

awk 'BEGIN {
  print "devices d0 d1 d2\nfaults 20\nlag 0 30"
  for (i = 0; i < 100000; i++) {
    note = i % 5000
    device = "d" note % 3
    print "write", device, "note" note, "text" i
    if (i % 20 == 0) print "sync", device
    if (i % 2000 == 0) print "compact d0 d1 d2"
    if (i % 3001 == 0) print "start compact " device "\nstep " device " " i % 40 "\ncrash " device
  }
  print "calm\nsync d0 d1 d2\nwait 100\nsync d0 d1 d2\ncompact d0\ndevices new\nsync new"
}' > script
"$PROGRAM" script > out

awk 'BEGIN {
  for (copy = 0; copy < 4; copy++)
    for (i = 95000; i < 100000; i++) printf "  \"note%d\" = \"text%d\"\n", i % 5000, i
}' | sort > expected
grep '^  "' out | sort | cmp - expected
test "$(grep -c 'missing files: none' out)" = 4
grep -q '^storage: 1 file,' out
