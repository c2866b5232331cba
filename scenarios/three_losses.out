zoo (ben, cleo, ana; 2027-01-12T09:00 to 2027-01-12T12:00): committed
    100ms  desk proposes attempt 1
    110ms  desk has a final yes from ben: fast quorum (yes)
    110ms  desk has a final yes from cleo: fast quorum (yes)
    110ms  desk has a final yes from ana: fast quorum (yes)
    110ms  desk commits attempt 1

twins (ana; 2027-01-11T09:00 to 2027-01-11T12:00): committed
      0ms  desk proposes attempt 1
     10ms  desk has a final yes from ana: fast quorum (yes)
     10ms  desk commits attempt 1

clash (ana, ben; 2027-01-11T09:00 to 2027-01-11T12:00): refused
    200ms  desk proposes attempt 1
    210ms  desk has a final no from ana: fast quorum (no)
    210ms  desk aborts attempt 1
    210ms  desk refuses the booking, as its time is taken

Faults and merges
   1000ms  ana/1 crashes
   1000ms  ben/1 crashes

Calendars
  ana (only 0 of 1 records left)
  ben (only 0 of 1 records left)
  cleo
    2027-01-12T09:00 to 2027-01-12T12:00  zoo

All quiet at 1000ms: 2 committed, 1 refused

Audit
  ok      No nanny has two committed bookings that overlap
  LOST    A booking commits in every calendar or in none, and only once: zoo from ben, zoo from ana, twins from ana
  ok      No answer that was final is reversed
  ok      A booking is refused only if its time is taken
  ok      A booking is canceled or moved in every calendar or in none, and only once
