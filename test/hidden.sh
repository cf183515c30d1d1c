#!/bin/sh
# Hides thousands of files, each by its own path, and lists them again and again. That takes about a
# second, or minutes if each file is compared with each hidden path.
set -eu

awk 'BEGIN {
  print "devices a b"
  for (i = 1; i <= 5000; i++) print "write a list text" i "\nsync a\nhide changes/a/" i
  print "sync b"
}' > script
timeout 30 "$PROGRAM" script > out
grep -q '^b: 0 notes' out
