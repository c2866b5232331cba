twins (ana, ben; 2027-01-11T09:00 to 2027-01-11T12:00): committed
park (ana; 2027-01-11T10:00 to 2027-01-11T11:00): refused

Calendars
  ana
    2027-01-11T09:00 to 2027-01-11T12:00  twins
  ben
    2027-01-11T09:00 to 2027-01-11T12:00  twins

All quiet: 1 committed, 1 refused

Audit
  ok      No nanny has two committed bookings that overlap
  ok      A booking commits in every calendar or in none, and only once
  ok      No answer that was final is reversed
  ok      A booking is refused only if its time is taken
  ok      A booking is canceled or moved in every calendar or in none, and only once
