twins (ana, ben; 2027-01-11T09:00 to 2027-01-11T12:00): committed, then moved to brunch
brunch (cleo, ana; 2027-01-11T10:00 to 2027-01-11T13:00; in place of twins): committed, then moved to lunch
park (ben; 2027-01-11T09:00 to 2027-01-11T12:00): committed
cancel twins: refused
early (ana; 2027-01-11T08:00 to 2027-01-11T10:00): committed
lunch (ana, ben; 2027-01-11T12:00 to 2027-01-11T15:00; in place of brunch): committed

Calendars
  ana
    2027-01-11T08:00 to 2027-01-11T10:00  early
    2027-01-11T12:00 to 2027-01-11T15:00  lunch
  ben
    2027-01-11T09:00 to 2027-01-11T12:00  park
    2027-01-11T12:00 to 2027-01-11T15:00  lunch
  cleo

All quiet: 5 committed, 1 refused

Audit
  ok      No nanny has two committed bookings that overlap
  ok      A booking commits in every calendar or in none, and only once
  ok      No answer that was final is reversed
  ok      A booking is refused only if its time is taken
  ok      A booking is canceled or moved in every calendar or in none, and only once
