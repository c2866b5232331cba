#!/bin/sh
# Runs a large scenario, and checks the spec's rules from the report's text, without the audit.
set -eu

"$PROGRAM" generate --bookings 20000 --calendars 100 --clients 20 --replicas 5 > scenario
"$PROGRAM" run scenario > report
grep '^All quiet' report

# What the calendars should hold, going by each booking's heading.
awk '/\): committed/ {
  gsub(/[(),;]/, "")
  for (i = 2; $(i + 1) != "to"; i++) print $i, $1
}' report | sort > promised

# What they do hold, which is listed by starting time.
awk '/^Calendars/ { listing = 1; next }
  listing && NF == 0 { exit }
  listing && NF == 1 { nanny = $1; free_from = "" }
  listing && NF > 1 {
    if (NF != 4 || $1 < free_from) { print "overlap or hold:", nanny, $0 > "/dev/stderr"; exit 1 }
    free_from = $3
    print nanny, $4
  }' report > listed

[ "$(wc -l < listed)" -gt 10000 ]
sort listed | diff promised -

# After a power cut in every calendar, the audit has to name all that was promised.
awk '{ print } $1 == "calendars" {
  for (i = 2; i <= NF; i++) for (n = 1; n <= 5; n++) print "at 1h crash " $i "/" n
}' scenario > power_cut
code=0
"$PROGRAM" run power_cut > report || code=$?
[ "$code" = 1 ]
grep '^  LOST' report | cut -d: -f2 | tr , '\n' | awk '{ print $3, $1 }' | sort | diff promised -

"$PROGRAM" search 2000 --replicas 5
