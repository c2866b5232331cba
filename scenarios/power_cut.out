twins (ana, ben; 2027-01-11T09:00 to 2027-01-11T12:00): committed
      0ms  desk proposes attempt 1
     10ms  desk has a final yes from ana: fast quorum (yes, yes, yes)
     10ms  desk has a final yes from ben: fast quorum (yes, yes, yes)
     10ms  desk commits attempt 1

Faults and merges
   1000ms  ana/1 crashes
   1000ms  ana/2 crashes
   1000ms  ana/3 crashes
   2000ms  ana/1 restarts
   2000ms  ana/2 restarts
   2000ms  ana/3 restarts

Calendars
  ana (only 0 of 3 records left)
  ben
    2027-01-11T09:00 to 2027-01-11T12:00  twins

Stopped with work left at 3000ms: 1 committed

Audit
  ok      No nanny has two committed bookings that overlap
  LOST    A booking commits in every calendar or in none, and only once: twins from ana
  ok      No answer that was final is reversed
  ok      A booking is refused only if its time is taken
  ok      A booking is canceled or moved in every calendar or in none, and only once
