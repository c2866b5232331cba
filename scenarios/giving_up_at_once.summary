twins (ana, ben; 2027-01-11T09:00 to 2027-01-11T12:00): undecided
park (ana; 2027-01-11T09:00 to 2027-01-11T10:00): given up
art (ana; 2027-01-11T11:00 to 2027-01-11T12:00): undecided

Calendars
  ana
    2027-01-11T09:00 to 2027-01-11T12:00  twins (only held)
  ben (only 1 of 3 records left)
    2027-01-11T09:00 to 2027-01-11T12:00  twins (only held)

Stopped with work left: 1 given up, 2 undecided

Audit
  ok      No nanny has two committed bookings that overlap
  ok      A booking commits in every calendar or in none, and only once
  ok      No answer that was final is reversed
  ok      A booking is refused only if its time is taken
  ok      A booking is canceled or moved in every calendar or in none, and only once
