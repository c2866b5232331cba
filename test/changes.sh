#!/bin/sh
# Runs large scenarios with changes, and checks the rules from the summary's text, without the audit.
set -eu

"$PROGRAM" generate --bookings 10000 --changes 10000 --calendars 100 --clients 20 > scenario
"$PROGRAM" summary scenario > summary
grep '^All quiet' summary

# Each booking that ended has exactly one change that committed.
awk '/, then / { print $1 }' summary | sort > ended
sed -n 's/^cancel \(.*\): committed.*/\1/p; s/.*in place of \(.*\)): committed.*/\1/p' summary \
  | sort | diff ended -
[ "$(wc -l < ended)" -gt 2000 ]

# The calendars list just the standing bookings, and those don't overlap.
awk '/\): committed/ && !/, then / {
  gsub(/[(),;]/, "")
  for (i = 2; $(i + 1) != "to"; i++) print $i, $1
}' summary | sort > standing

awk '/^Calendars/ { listing = 1; next }
  listing && NF == 0 { exit }
  listing && NF == 1 { nanny = $1; free_from = "" }
  listing && NF > 1 {
    if (NF != 4 || $1 < free_from) { print "overlap or hold:", nanny, $0 > "/dev/stderr"; exit 1 }
    free_from = $3
    print nanny, $4
  }' summary > listed
sort listed | diff standing -

care="from 2027-01-11T09:00 to 2027-01-11T12:00 with ana ben"

# One booking is moved a thousand times within the same hours, and then has a thousand rival changes.
{
  echo "calendars ana ben"
  echo "clients desk0 desk1 desk2"
  echo "at 0s book care0 by desk0 $care"
  for n in $(seq 1000); do
    echo "at ${n}s move care$((n - 1)) as care$n by desk$((n % 3)) $care"
  done
  for n in $(seq 500); do
    echo "at 1h cancel care1000 by desk$((n % 3))"
    echo "at 1h move care1000 as rival$n by desk$((n % 3)) $care"
  done
} > scenario
"$PROGRAM" summary scenario > summary
grep '^All quiet: 1002 committed, 999 refused$' summary

"$PROGRAM" search 1000 --replicas 5 --changes 12
