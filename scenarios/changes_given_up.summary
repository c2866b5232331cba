park (ana; 2027-01-11T09:00 to 2027-01-11T11:00): committed, then moved to zoo
swim (ana; 2027-01-11T14:00 to 2027-01-11T15:00): committed
zoo (ana, ben; 2027-01-11T16:00 to 2027-01-11T18:00; in place of park): committed
cancel park: given up
pool (ana; 2027-01-11T17:00 to 2027-01-11T18:00; in place of swim): given up

Calendars
  ana
    2027-01-11T14:00 to 2027-01-11T15:00  swim
    2027-01-11T16:00 to 2027-01-11T18:00  zoo
  ben
    2027-01-11T16:00 to 2027-01-11T18:00  zoo

All quiet: 3 committed, 2 given up

Audit
  ok      No nanny has two committed bookings that overlap
  ok      A booking commits in every calendar or in none, and only once
  ok      No answer that was final is reversed
  ok      A booking is refused only if its time is taken
  ok      A booking is canceled or moved in every calendar or in none, and only once
