#!/bin/sh
# Runs that are stuck for a year have to take seconds. The limits allow for a slow, busy machine.
set -eu

# A calendar has stopped, and gets a booking every week or every day, each for a date of its own.
for days in 7 1; do
  count=$((365 / days))
  {
    printf 'calendars ana ben\nclients desk\nat 0s crash ben/1\nat 0s crash ben/2\n'
    for n in $(seq 0 $((count - 1))); do
      day=$((2027 + n))-01-11
      echo "at $((n * days))d book care$n by desk from ${day}T09:00 to ${day}T12:00 with ana ben"
    done
  } > scenario
  timeout 30 "$PROGRAM" summary scenario > summary
  grep "^Stopped with work left: $count undecided$" summary
  [ "$(grep -c '(only held)$' summary)" = $((2 * count)) ]
done

# A rival keeps trying, behind a booking that's stuck on a broken link.
cat > scenario <<'END'
replicas 1
calendars ana ben
clients desk app
at 1s cut desk ben/1
at 1s cut ana/1 ben/1
at 2s book twins by desk from 2027-01-11T09:00 to 2027-01-11T12:00 with ana ben
at 3s book park by app from 2027-01-11T10:00 to 2027-01-11T11:00 with ana
at 1y heal desk ben/1
at 1y heal ana/1 ben/1
END
timeout 30 "$PROGRAM" summary scenario > summary
grep '^All quiet: 1 committed, 1 refused$' summary
