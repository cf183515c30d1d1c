#!/bin/sh
# Twenty devices each make ten writes to a note of 2,000 lines, the most that can merge. Each write
# changes lines of that device's own, from top to bottom, so nearly the whole text has to be searched.
set -eu

awk 'function text(device, round,   all, i) {
  for (i = 0; i < 2000; i++)
    all = all (i ? "\\n" : "") "line " i (round && (device < 0 || i % 20 == device) ? " v" round : "")
  return "\"" all "\""
}
BEGIN {
  for (d = 0; d < 20; d++) devices = devices " d" d
  print "devices" devices "\nwrite d0 list", text(0, 0) "\nsync d0\nsync" devices
  for (round = 1; round <= 10; round++)
    for (d = 0; d < 20; d++) print "write d" d, "list", text(d, round)
  print "compact" devices "\ncompact" devices
  print "  \"list\" = " text(-1, 10) > "expected"
}' > script
timeout 60 "$PROGRAM" script > out

test "$(grep -c '(merged from d0, d1, d10, .*, d9)$' out)" = 20
sed -n 's/ (merged from .*//p' out | uniq | cmp - expected
