#!/bin/sh
# A thousand bookings want the same three nannies at the same instant. Exactly one has to get them.
set -eu

{
  echo "calendars ana ben cleo"
  echo "clients desk0 desk1 desk2"
  for n in $(seq 1000); do
    echo "at 0ms book care$n by desk$((n % 3)) from 2027-01-11T09:00 to 2027-01-11T12:00 with ana ben cleo"
  done
} > scenario

"$PROGRAM" run scenario > report
grep '^All quiet at [0-9]*ms: 1 committed, 999 refused$' report
