# Notes

## Open questions about the spec
None.

## What must always hold
README.md explains the words that these use.
1. No nanny has two standing bookings that overlap.
2. A booking commits in every calendar involved or in none, and never twice.
3. Merging records after a failure never reverses an answer that a client was told was final.
4. A request is refused only for a reason that was true at some moment between its `at` and the
   refusal. For a booking or a move, that can be that a standing booking had its time, other than
   the one being moved. For a change, it can be that its booking didn't stand. But if an attempt at
   that booking had a final yes before the change's `at`, that's no reason until the attempt ends.
   A move is an attempt at the booking that it makes, and the yes may be from a calendar that it
   leaves.
5. A change commits only while its booking stands, and in all of its calendars or in none. The
   booking then never stands again, whatever is merged, repeated or late. So at most one change to a
   booking commits, and a move never leaves a family with both bookings, or neither.
6. Once the faults stop, every request that a running client has taken is committed, refused or
   given up, and nothing stays held for a client that crashed, as long as each calendar still has a
   majority of its records. A network on which nearly every message is late for ever is a fault that
   hasn't stopped.
7. Once a request's time is up, no attempt at it begins. Only then can it be given up, and one
   that's given up never commits. If every limit is met, the run prints exactly what it would with
   no limits, including the time at which all is quiet. A limit is met if the client learns how its
   request ended, or crashes, before the time is up.
8. In a quiet run, a calendar with a majority of its records lists just its standing bookings.
9. The audit never says `ok` to "every calendar or none" while a standing booking is missing from
   one of its calendars, or a calendar with no majority of its records lists one that has ended. It
   never says `LOST` if every calendar ends with a majority of its records.
10. Clients learn nothing of a booking's fate except by messages.
11. A scenario's time is taken exactly as written, or refused.
12. Only a `#` that begins a word starts a comment, which ends with its line.

## Other rules

### Requests
- A booking has one span of time for all of its calendars. It may begin as another ends. Times have
  no zone.
- The wait between attempts is random, and doubles up to about 4,000 round trips. So rivals aren't
  served in the order that they came.
- The first final answer that isn't yes aborts an attempt. So while one of its nannies is held, a
  booking may keep trying though another's time is plainly taken.
- A client needn't learn why a replica aborted its attempt. If it hears of the abort before it has a
  final no of its own, it tries again, so a path can show a final no and then another attempt.
- A change that comes before any final yes to its booking, as when it overtakes it, or between two
  attempts at it, may be refused even if the booking commits later.
- Time that a change would free isn't given out while that change is undecided. A calendar that
  hasn't heard of the change may refuse that time, since the booking still stands.
- A request's time is up after any incident at the same millisecond, and before any reply or retry
  of its own. So a client that crashes just then hasn't given up. The attempt that's under way runs
  to its end even if no replica has heard of it yet. If it aborts, the request is given up, even if
  there was a reason to refuse it.

### Crashes and outages
- Replicas finish the attempt of a client that crashed, but nobody starts another. If no replica
  heard of the attempt, it's `abandoned` only in a run that goes quiet, so a fault in an unrelated
  calendar can leave it `undecided`. A restarted client takes new requests, but has forgotten its
  earlier ones.
- A crashed replica keeps only its view number. A calendar that loses half of its records or more
  stops, and doesn't guess, since that could reverse a final answer. A booking that's shared with it
  may then hold the other nannies' time for good. A change to one that they already share can stay
  `undecided`, even if it has a limit. A change to a booking that never began keeps trying, or gives
  up at its limit, until it hears from a majority in each calendar that the booking would have
  involved.
- A node that's getting no answer asks less and less often, with no limit. Once a request has been
  stuck for 15 minutes, its tries and attempts are up to a 120th of that time apart: 12 minutes
  after a day, and three days after a year. So an outage of more than ten minutes may delay an
  answer by a further twentieth of its length, which is room for six waits in a row, and which the
  default `stop` leaves time for. Where messages are lost at random the waits are shorter, but no
  number of them is certain to be enough.

### Reports
- A heading only says that the client never heard if it crashed. If it's just cut off for good, the
  heading is a plain `committed`.
- If both reasons to refuse a move are known, its path says that its booking doesn't stand.
- A calendar lists a booking until one of its records has applied a change to it. So a run that's
  stopped early can list both a move, as only held, and the booking that it replaces.
- Losses are named in the report's order of bookings, and a booking's calendars in the order that it
  names them. A commit that its client never heard of counts. A hold for any attempt at a booking
  lists it, so it isn't lost. If that rule is also `BROKEN`, its line says only that.

### Scenarios and the network
- A scenario's times are whole milliseconds up to a year, in any unit and with any number of digits.
  Only the sum of a time's parts has to be whole, as in `0.5ms500us`.
- If a setting is given twice, the last counts.
- Incidents at the same time happen in the order written, before any message due then. One that
  can't happen, such as restarting a node that's up, is reported as skipped.
- A message that's on its way still arrives if its sender crashes or its link is cut. One that
  reaches a node that's down is lost.
- A round trip, the unit of every timeout, is twice the longest `delay` and a millisecond.
- A run is quiet once no message, incident or timer is left. A crash cancels its node's timers, and a
  request's end cancels its limit and its wait to try again. Any other timer counts even if it will
  find nothing to do, as one does for 14 round trips after a booking with three replicas. A `stop`
  before then says that there's work left. Even the default one can come before a request's limit or
  its last retry, which leaves it `undecided`.
