#!/bin/sh
# Runs large scenarios with a limit on every request, and checks the rules from what's printed.
set -eu

"$PROGRAM" generate --bookings 5000 --changes 5000 --calendars 100 --clients 20 > scenario
run_within() {
  sed "s/ by [^ ]*/& within $1/" scenario > limited
  "$PROGRAM" run limited
}

# Limits that are all met change nothing.
"$PROGRAM" run scenario > plain
run_within 24h > report
cmp plain report

run_within 40ms > report
grep '^All quiet.* given up' report

# No attempt begins once time is up, nobody gives up before then, and what's given up isn't listed.
awk '/^[^ ]/ { name = $1; is_given_up = / given up$/ }
  is_given_up && /\): given up$/ { given_up[name] = 1 }
  / proposes attempt 1$/ { time_up = $1 + 40 }
  / proposes attempt / && $1 + 0 >= time_up { print "late:", name, $0; exit 1 }
  / gives up$/ && (!is_given_up || $1 + 0 < time_up) { print "wrong:", name, $0; exit 1 }
  name == "Calendars" && ($4 in given_up) { print "listed:", $0; exit 1 }' report

# A thousand rivals wait behind a booking that's stuck, and all give up on time.
care="from 2027-01-11T09:00 to 2027-01-11T12:00 with ana"
{
  printf 'replicas 1\ndelay 0ms 0ms\ncalendars ana ben\nclients desk app\n'
  printf 'at 0s cut desk ben/1\nat 0s cut ana/1 ben/1\nat 1m heal desk ben/1\nat 1m heal ana/1 ben/1\n'
  echo "at 0s book twins by desk $care ben"
  for n in $(seq 1000); do echo "at 1s book care$n by app within 500ms $care"; done
} > scenario
"$PROGRAM" run scenario > report
grep '^All quiet at [0-9]*ms: 1 committed, 1000 given up$' report
[ "$(grep -c '^ *1500ms  app gives up$' report)" = 1000 ]
