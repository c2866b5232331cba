# Notes

## Open questions about the spec
- **Does a crashed replica keep its record?** Taken as no, as in TAPIR: only its view number
  survives. A calendar that loses the records of half of its replicas at once therefore stops for
  good, since going on could reverse a final answer. Its committed bookings may then be missing from
  it, while other calendars still list them. And a booking that's shared with it may hold the other
  nannies' time for good, so that their rivals try for ever. The alternative is to keep records on
  disk.
- **What becomes of a booking whose client crashes?** Replicas finish the attempt that was under
  way, so the booking may commit though its client never hears so. Nobody starts another attempt.
- **How long a history must it handle?** Records are never trimmed, so a vote or a merge takes time
  in proportion to its calendar's attempts so far. With three calendars, 10,000 generated bookings
  take a few seconds and 30,000 take half a minute, though `--bookings` allows a million. The
  alternative is to drop attempts that have ended, which changes the protocol and its proof.
- **Should a client learn why a replica aborted its attempt?** Taken as no. If it hears of the abort
  before it has a final no of its own, it tries again, so a path can show a final no and then another
  attempt. On a very bad network, that can put off a refusal until after the stop.

## What must always hold
1. No nanny has two committed bookings that overlap.
2. A booking commits in every calendar involved or in none, and never twice.
3. Merging records after a failure never reverses an answer that a client was told was final.
4. A booking is refused only if its time really is taken by a committed booking.
5. Once the faults stop, every booking that a running client has taken is committed or refused, and
   no nanny's time stays held for a client that crashed, as long as each calendar still has a
   majority of its records.
6. The audit never says `ok` to "every calendar or none" while a committed booking is missing from
   one of its calendars.
7. A run in which every calendar ends with a majority of its records never says `LOST`.
8. A scenario's time is taken exactly as written, or refused.

## Other rules
- A booking has one span of time for all of its calendars. It may begin as another ends. Times have
  no zone.
- A client tries again for as long as it's told try later, with a random wait that doubles up to
  about 4,000 round trips. So rivals aren't served in the order that they came.
- A node that's getting no answer asks less and less often, with no limit. So recovery takes longer
  after a longer outage: with the default delays, tries are half a minute apart after a day.
- Losses are named in the report's order of bookings, and a booking's calendars in the order that it
  names them. A commit that its client never heard of counts. A hold for any attempt at a booking
  lists it, so it isn't lost. If that rule is also `BROKEN`, its line says only that.
- A restarted client takes new bookings, but has forgotten its earlier ones.
- A message that's on its way still arrives if its sender crashes or its link is cut. One that
  reaches a node that's down is lost.
- A run is quiet once no message, incident or timer is left. A crash cancels its node's timers, but
  any other counts even if it will find nothing to do, as one does for 14 round trips after a
  booking with three replicas. A `stop` before then says that there's work left.
- A round trip, the unit of every timeout, is twice the longest `delay` and a millisecond.
- Incidents at the same time happen in the order written, before any message due then. One that
  can't happen, such as restarting a node that's up, is reported as skipped.
- A scenario's times are whole milliseconds up to a year, in any unit and with any number of digits.
  Only the sum of a time's parts has to be whole, as in `0.5ms500us`.
- If a setting is given twice, the last counts.
