twins (ana; 2027-01-11T09:00 to 2027-01-11T12:00): committed
      0ms  desk proposes attempt 1
     10ms  desk has a final yes from ana: fast quorum (yes, yes, yes)
     10ms  desk commits attempt 1
     30ms  ana's merge for view 1 settles attempt 1 on yes
     71ms  ana/1 has seen no end to attempt 1, and takes over
     81ms  ana/1 has a final yes from ana: found settled in view 1
     81ms  ana/1 commits attempt 1

sleepover (ana, ben; 2027-01-11T19:00 to 2027-01-12T07:00): committed, but its client never heard
    200ms  app proposes attempt 1
    201ms  app crashes
    271ms  ana/1 has seen no end to attempt 1, and takes over
    287ms  ana's merge for view 2 settles attempt 1 on yes
    287ms  ben's merge for view 1 settles attempt 1 on yes
    303ms  ana/1 has a final yes from ana: found settled in view 2
    303ms  ana/1 has a final yes from ben: found settled in view 1
    303ms  ana/1 commits attempt 1

Faults and merges
      6ms  desk is cut off from ana/1
      6ms  desk is cut off from ana/2
      6ms  desk is cut off from ana/3
     11ms  desk crashes
     12ms  ana/3 crashes
     20ms  ana/3 restarts
     30ms  ana/2 starts view 1 by merging ana/1, ana/2 (1 proposal)
    201ms  app crashes
    287ms  ana/3 starts view 2 by merging ana/1, ana/3 (2 proposals)
    287ms  ben/2 starts view 1 by merging ben/1, ben/2 (1 proposal)

Calendars
  ana
    2027-01-11T09:00 to 2027-01-11T12:00  twins
    2027-01-11T19:00 to 2027-01-12T07:00  sleepover
  ben
    2027-01-11T19:00 to 2027-01-12T07:00  sleepover

All quiet at 425ms: 2 committed

Audit
  ok      No nanny has two committed bookings that overlap
  ok      A booking commits in every calendar or in none, and only once
  ok      No answer that was final is reversed
  ok      A booking is refused only if its time is taken
  ok      A booking is canceled or moved in every calendar or in none, and only once
