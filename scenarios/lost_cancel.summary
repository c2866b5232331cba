twins (ana, ben; 2027-01-11T09:00 to 2027-01-11T12:00): committed, then canceled
cancel twins: committed

Calendars
  ana (only 1 of 3 records left)
    2027-01-11T09:00 to 2027-01-11T12:00  twins
  ben (only 0 of 3 records left)

All quiet: 2 committed

Audit
  ok      No nanny has two committed bookings that overlap
  ok      A booking commits in every calendar or in none, and only once
  ok      No answer that was final is reversed
  ok      A booking is refused only if its time is taken
  LOST    A booking is canceled or moved in every calendar or in none, and only once: twins in ana
