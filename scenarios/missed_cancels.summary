one (ana; 2027-01-11T09:00 to 2027-01-11T10:00): committed, then canceled
two (ana; 2027-01-11T10:00 to 2027-01-11T11:00): committed, then canceled
three (ana; 2027-01-11T11:00 to 2027-01-11T12:00): committed, then canceled
cancel one: committed
cancel two: committed
cancel three: committed
morning (ana; 2027-01-11T09:00 to 2027-01-11T12:00): committed

Calendars
  ana
    2027-01-11T09:00 to 2027-01-11T12:00  morning

All quiet: 7 committed

Audit
  ok      No nanny has two committed bookings that overlap
  ok      A booking commits in every calendar or in none, and only once
  ok      No answer that was final is reversed
  ok      A booking is refused only if its time is taken
  ok      A booking is canceled or moved in every calendar or in none, and only once
