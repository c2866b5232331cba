# Notes

## Open questions about the spec
- **Does a crashed replica keep its record?** Taken as no, as in TAPIR: only its view number
  survives. A calendar that loses the records of half of its replicas at once therefore stops for
  good, since going on could reverse a final answer.
- **What becomes of a booking whose client crashes?** Replicas finish the attempt that was under
  way, so the booking may commit though its client never hears so. Nobody starts another attempt.

## What must always hold
1. No nanny has two committed bookings that overlap.
2. A booking commits in every calendar involved or in none, and never twice.
3. Merging records after a failure never reverses an answer that a client was told was final.
4. A booking is refused only if its time really is taken by a committed booking.
5. Once the faults stop, every booking that a running client has taken is committed or refused, and
   no nanny's time stays held for a client that crashed, as long as each calendar still has a
   majority of its records.
