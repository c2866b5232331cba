twins (ana, ben; 2027-01-11T09:00 to 2027-01-11T12:00): committed
      0ms  desk proposes attempt 1
     10ms  desk has a final yes from ana: fast quorum (yes, yes, yes)
     21ms  desk has a final yes from ben: second round (yes, yes, -)
     21ms  desk commits attempt 1

picnic (ben, cleo; 2027-01-11T11:00 to 2027-01-11T14:00): refused
      1ms  app proposes attempt 1
     11ms  app has a final yes from cleo: fast quorum (yes, yes, yes)
     21ms  app has a final try later from ben: second round (try later, try later, yes)
     21ms  app aborts attempt 1
     54ms  app proposes attempt 2
     64ms  app has a final no from ben: fast quorum (no, no, no)
     64ms  app aborts attempt 2
     64ms  app refuses the booking, as its time is taken

nap (ben, cleo; 2027-01-11T12:00 to 2027-01-11T15:00): committed
    200ms  app proposes attempt 1
    210ms  app has a final yes from ben: fast quorum (yes, yes, yes)
    210ms  app has a final yes from cleo: fast quorum (yes, yes, yes)
    210ms  app commits attempt 1

Faults and merges
      0ms  desk is cut off from ben/3
      2ms  desk can reach ben/3 again

Calendars
  ana
    2027-01-11T09:00 to 2027-01-11T12:00  twins
  ben
    2027-01-11T09:00 to 2027-01-11T12:00  twins
    2027-01-11T12:00 to 2027-01-11T15:00  nap
  cleo
    2027-01-11T12:00 to 2027-01-11T15:00  nap

All quiet at 359ms: 2 committed, 1 refused

Audit
  ok      No nanny has two committed bookings that overlap
  ok      A booking commits in every calendar or in none, and only once
  ok      No answer that was final is reversed
  ok      A booking is refused only if its time is taken
  ok      A booking is canceled or moved in every calendar or in none, and only once
