# Notes

## Open questions about the spec
None.

## What must always hold
A *change* is a cancel or a move. A booking *stands* from its commit until a change to it commits.
A *request* is a booking or a change. If it has a limit, its *time is up* from its `at` plus that limit.
1. No nanny has two standing bookings that overlap.
2. A booking commits in every calendar involved or in none, and never twice.
3. Merging records after a failure never reverses an answer that a client was told was final.
4. A booking is refused only if a standing one had its time, at some moment between its `at` and the
   refusal. So is a move, unless its booking didn't stand at some such moment, which is the only
   reason to refuse a cancel. A move's own booking is never in its way.
5. Once the faults stop, every request that a running client has taken is committed, refused or
   given up, and nothing stays held for a client that crashed, as long as each calendar still has a
   majority of its records. A network on which nearly every message is late for ever is a fault that
   hasn't stopped.
6. The audit never says `ok` to "every calendar or none" while a standing booking is missing from
   one of its calendars, or a calendar with no majority of its records lists one that has ended.
7. A run in which every calendar ends with a majority of its records never says `LOST`.
8. A scenario's time is taken exactly as written, or refused.
9. A change takes effect in all of its calendars or in none. A move never leaves a family with both
   bookings, or neither.
10. A change commits only while its booking stands, so at most one change to a booking commits.
11. A booking that has ended never stands again, whatever is merged, repeated or late.
12. In a quiet run, a calendar with a majority of its records lists just its standing bookings.
13. Clients learn nothing of a booking's fate except by messages.
14. No attempt at a request begins once its time is up.
15. A request is given up only once its time is up, and one that's given up never commits.
16. If every request ends before its time is up, the run prints exactly what it would with no limits,
    including the time at which all is quiet. Here a request ends when its client learns how, or
    crashes. A client that hasn't heard of a commit by then asks.
17. Only a `#` that begins a word starts a comment, which ends with its line.
18. If an attempt at a booking had a final yes before a change's `at`, then until that attempt ends,
    the change isn't refused on the ground that the booking doesn't stand. A move is an attempt at
    the booking that it makes, and the yes may be from a calendar that it leaves.

## Other rules
- A crashed replica loses its record, and only its view number survives. A calendar that loses half
  of its records or more stops, and doesn't guess, since that could reverse a final answer. A booking
  that's shared with it may then hold the other nannies' time for good. One that they already share
  can't be canceled or moved, and such a change can stay `undecided` even if it has a limit.
- Replicas finish the attempt of a client that crashed, so the booking may commit though its client
  never hears so. Nobody starts another attempt. A heading only says that the client never heard if
  it crashed. If it's just cut off for good, the heading is a plain `committed`.
- If no replica heard of a crashed client's attempt, it's `abandoned` only in a run that goes quiet.
  So a fault in an unrelated calendar can leave it `undecided`.
- The first final answer that isn't yes aborts an attempt. So while one of its nannies is held, a
  booking may keep trying though another's time is plainly taken.
- Records aren't trimmed. README.md says what size of run is practical.
- A client needn't learn why a replica aborted its attempt. If it hears of the abort before it has a
  final no of its own, it tries again, so a path can show a final no and then another attempt.
- A booking has one span of time for all of its calendars. It may begin as another ends. Times have
  no zone.
- Until a request's time is up, its client tries again whenever it's told try later, or a no that may
  be out of date, with a random wait that doubles up to about 4,000 round trips, and grows again in
  a long outage. So rivals aren't served in the order that they came.
- An attempt that's under way when time is up runs to its end, since replicas may commit it without
  the client. That's so even if no replica has heard of it yet, so it can commit long after its
  limit. If it aborts, the request is given up, even if there was a reason to refuse it.
- A request's time is up after any incident at the same millisecond, and before any reply or retry
  of its own. So a client that crashes just then hasn't given up.
- A node that's getting no answer asks less and less often, with no limit. So recovery takes longer
  after a longer outage. Once a request has been stuck for 15 minutes, its tries and attempts are up
  to a 120th of that time apart: 12 minutes after a day, and three days after a year. They're closer
  on a network that loses messages.
- So an outage of more than ten minutes may delay an answer by up to a further twentieth of its
  length, which the default `stop` leaves time for. That's room for six waits in a row. Where
  messages are lost at random there's room for more, but no number is certain to be enough.
- A change that comes before any final yes to its booking, as when it overtakes it, or between two
  attempts at it, may be refused even if the booking commits later.
- To refuse a change to a booking that never began, its client has to hear from a majority in each
  calendar that the booking would have involved. Until it can, it keeps trying, or gives up at its
  limit. So a calendar that has stopped can leave such a change `undecided`.
- Time that a change would free isn't given out while that change is undecided. A calendar that
  hasn't heard of the change may refuse that time, since the booking still stands.
- A calendar lists a booking until one of its records has applied a change to it. So a run that's
  stopped early can list both a move, as only held, and the booking that it replaces.
- If both reasons to refuse a move are known, its path says that its booking doesn't stand.
- Losses are named in the report's order of bookings, and a booking's calendars in the order that it
  names them. A commit that its client never heard of counts. A hold for any attempt at a booking
  lists it, so it isn't lost. If that rule is also `BROKEN`, its line says only that.
- A restarted client takes new bookings and changes, but has forgotten its earlier ones.
- A message that's on its way still arrives if its sender crashes or its link is cut. One that
  reaches a node that's down is lost.
- A run is quiet once no message, incident or timer is left. A crash cancels its node's timers, and a
  request's end cancels its limit and its wait to try again. Any other timer counts even if it will
  find nothing to do, as one does for 14 round trips after a booking with three replicas. A `stop`
  before then says that there's work left.
- The default `stop` can come before a request's limit or its last retry, which leaves it
  `undecided`.
- A round trip, the unit of every timeout, is twice the longest `delay` and a millisecond.
- Incidents at the same time happen in the order written, before any message due then. One that
  can't happen, such as restarting a node that's up, is reported as skipped.
- A scenario's times are whole milliseconds up to a year, in any unit and with any number of digits.
  Only the sum of a time's parts has to be whole, as in `0.5ms500us`.
- If a setting is given twice, the last counts.
