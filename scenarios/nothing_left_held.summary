twins (ana, ben; 2027-01-11T09:00 to 2027-01-11T12:00): committed, then canceled
park (cleo, ana; 2027-01-11T10:00 to 2027-01-11T11:00): given up
art (cleo; 2027-01-11T10:00 to 2027-01-11T11:00): committed
cancel twins: committed
cancel park: refused

Calendars
  ana
  ben
  cleo
    2027-01-11T10:00 to 2027-01-11T11:00  art

All quiet: 3 committed, 1 refused, 1 given up

Audit
  ok      No nanny has two committed bookings that overlap
  ok      A booking commits in every calendar or in none, and only once
  ok      No answer that was final is reversed
  ok      A booking is refused only if its time is taken
  ok      A booking is canceled or moved in every calendar or in none, and only once
