# A cancel waits for a booking that has ana's final yes, and is stuck on a broken link to ben.
replicas 1
calendars ana ben
clients desk app
at 1s cut desk ben/1
at 1s cut ana/1 ben/1
at 2s book twins by desk from 2027-01-11T09:00 to 2027-01-11T12:00 with ana ben
at 5s cancel twins by app
at 10s heal desk ben/1
at 10s heal ana/1 ben/1
