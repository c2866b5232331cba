#!/bin/sh
# Runs a large scenario, and checks the spec's rules from the report's text, without the audit.
set -eu
. "$(dirname "$0")/calendars.sh"

"$PROGRAM" generate --bookings 20000 --calendars 100 --clients 20 --replicas 5 > scenario
"$PROGRAM" run scenario > report
grep '^All quiet' report

check_calendars report
[ "$(wc -l < standing)" -gt 10000 ]

# After a power cut in every calendar, the audit has to name every booking that stood.
awk '{ print } $1 == "calendars" {
  for (i = 2; i <= NF; i++) for (n = 1; n <= 5; n++) print "at 1h crash " $i "/" n
}' scenario > power_cut
code=0
"$PROGRAM" run power_cut > report || code=$?
[ "$code" = 1 ]
grep '^  LOST' report | cut -d: -f2 | tr , '\n' | awk '{ print $3, $1 }' | sort | diff standing -

"$PROGRAM" search 2000 --replicas 5
