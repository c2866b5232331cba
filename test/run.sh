#!/bin/sh
# Tests the output and exit codes of the built program, $PROGRAM. It runs in an empty folder.
set -eu

cat > scenario <<'END'
calendars ana ben
clients desk
at 0ms book twins by desk from 2027-01-11T09:00 to 2027-01-11T12:00 with ana ben
END
"$PROGRAM" trace scenario > out
grep -q 'desk commits attempt 1' out

code=0
"$PROGRAM" trace missing 2> err || code=$?
[ "$code" = 2 ]
grep -q 'no such file or folder' err
