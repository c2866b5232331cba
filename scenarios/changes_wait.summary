twins (ben, ana; 2027-01-11T09:00 to 2027-01-11T12:00): committed, then moved to zoo
cancel twins: given up
zoo (ben, ana; 2027-01-11T10:00 to 2027-01-11T13:00; in place of twins): committed
picnic (ben, ana; 2027-01-11T09:00 to 2027-01-11T12:00): refused
cancel picnic: refused

Calendars
  ben
    2027-01-11T10:00 to 2027-01-11T13:00  zoo
  ana
    2027-01-11T10:00 to 2027-01-11T13:00  zoo

All quiet: 2 committed, 2 refused, 1 given up

Audit
  ok      No nanny has two committed bookings that overlap
  ok      A booking commits in every calendar or in none, and only once
  ok      No answer that was final is reversed
  ok      A booking is refused only if its time is taken
  ok      A booking is canceled or moved in every calendar or in none, and only once
