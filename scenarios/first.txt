# Two families want ben, and both want him at eleven.
calendars ana ben
clients desk app
at 0s book twins by desk from 2027-01-11T09:00 to 2027-01-11T12:00 with ana ben
at 1s book picnic by app from 2027-01-11T11:00 to 2027-01-11T14:00 with ben
