twins (ana, ben; 2027-01-11T09:00 to 2027-01-11T12:00): committed, then moved to tea
tea (ben; 2027-01-11T14:00 to 2027-01-11T16:00; in place of twins): committed
cancel twins: refused
park (ana, ben; 2027-01-11T10:00 to 2027-01-11T11:00): committed

Calendars
  ana
    2027-01-11T10:00 to 2027-01-11T11:00  park
  ben
    2027-01-11T10:00 to 2027-01-11T11:00  park
    2027-01-11T14:00 to 2027-01-11T16:00  tea

All quiet: 3 committed, 1 refused

Audit
  ok      No nanny has two committed bookings that overlap
  ok      A booking commits in every calendar or in none, and only once
  ok      No answer that was final is reversed
  ok      A booking is refused only if its time is taken
  ok      A booking is canceled or moved in every calendar or in none, and only once
