#!/bin/sh
# Runs large scenarios with changes, and checks the rules from the summary's text, without the audit.
set -eu
. "$(dirname "$0")/calendars.sh"

"$PROGRAM" generate --bookings 10000 --changes 10000 --calendars 100 --clients 20 > scenario
"$PROGRAM" summary scenario > summary
grep '^All quiet' summary

# Each booking that ended has exactly one change that committed.
awk '/, then / { print $1 }' summary | sort > ended
sed -n 's/^cancel \(.*\): committed.*/\1/p; s/.*in place of \(.*\)): committed.*/\1/p' summary \
  | sort | diff ended -
[ "$(wc -l < ended)" -gt 2000 ]

check_calendars summary

care="from 2027-01-11T09:00 to 2027-01-11T12:00 with ana ben"

# One booking is moved a thousand times within the same hours, and then has a thousand rival changes.
{
  echo "calendars ana ben"
  echo "clients desk0 desk1 desk2"
  echo "at 0s book care0 by desk0 $care"
  for n in $(seq 1000); do
    echo "at ${n}s move care$((n - 1)) as care$n by desk$((n % 3)) $care"
  done
  for n in $(seq 500); do
    echo "at 1h cancel care1000 by desk$((n % 3))"
    echo "at 1h move care1000 as rival$n by desk$((n % 3)) $care"
  done
} > scenario
"$PROGRAM" summary scenario > summary
grep '^All quiet: 1002 committed, 999 refused$' summary

"$PROGRAM" search 1000 --replicas 5 --changes 12
