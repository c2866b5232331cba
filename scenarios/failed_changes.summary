twins (ana, ben; 2027-01-11T09:00 to 2027-01-11T12:00): committed
zoo (cleo; 2027-01-11T15:00 to 2027-01-11T17:00): committed
tea (ana, cleo; 2027-01-11T14:00 to 2027-01-11T16:00; in place of twins): refused
park (ben; 2027-01-11T11:00 to 2027-01-11T13:00): refused
swim (ana; 2027-01-11T14:00 to 2027-01-11T16:00): committed
cancel twins: not taken
supper (ben; 2027-01-11T18:00 to 2027-01-11T20:00; in place of tea): refused

Calendars
  ana
    2027-01-11T09:00 to 2027-01-11T12:00  twins
    2027-01-11T14:00 to 2027-01-11T16:00  swim
  ben
    2027-01-11T09:00 to 2027-01-11T12:00  twins
  cleo
    2027-01-11T15:00 to 2027-01-11T17:00  zoo

All quiet: 3 committed, 3 refused, 1 not taken

Audit
  ok      No nanny has two committed bookings that overlap
  ok      A booking commits in every calendar or in none, and only once
  ok      No answer that was final is reversed
  ok      A booking is refused only if its time is taken
  ok      A booking is canceled or moved in every calendar or in none, and only once
