#!/bin/sh
# Runs the built program, $PROGRAM, on a small script and on a wrong one.
set -eu

cat > script <<'END'
devices phone laptop
write phone list "milk, eggs"
sync phone
compact phone laptop
END
cat > expected <<'END'
== report at tick 14
phone: 1 note
  "list" = "milk, eggs"
  missing files: none
laptop: 1 note
  "list" = "milk, eggs"
  missing files: none
storage: 1 file, 95 bytes (peak 281 bytes)
  snapshots/phone/1/phone=1: 95 bytes
END
"$PROGRAM" script > out
diff expected out

code=0
echo 'sync phone' | "$PROGRAM" > out 2> err || code=$?
test "$code" = 1
grep -q 'line 1: unknown device' err
