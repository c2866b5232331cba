twins (ana, ben; 2027-01-11T09:00 to 2027-01-11T12:00): committed, then canceled
picnic (ben; 2027-01-11T11:00 to 2027-01-11T14:00): refused
cancel twins: committed
zoo (ben; 2027-01-11T11:00 to 2027-01-11T14:00): committed
cancel twins: refused
cancel picnic: refused

Calendars
  ana
  ben
    2027-01-11T11:00 to 2027-01-11T14:00  zoo

All quiet: 3 committed, 3 refused

Audit
  ok      No nanny has two committed bookings that overlap
  ok      A booking commits in every calendar or in none, and only once
  ok      No answer that was final is reversed
  ok      A booking is refused only if its time is taken
  ok      A booking is canceled or moved in every calendar or in none, and only once
