# A booking that's given up holds none of its other nanny's time, and can't be canceled.
replicas 1
calendars ana ben cleo
clients desk app
at 1s cut desk ben/1
at 1s cut ana/1 ben/1
at 2s book twins by desk from 2027-01-11T09:00 to 2027-01-11T12:00 with ana ben
at 3s book park by app within 2s from 2027-01-11T10:00 to 2027-01-11T11:00 with cleo ana
at 7s book art by app from 2027-01-11T10:00 to 2027-01-11T11:00 with cleo
at 10s heal desk ben/1
at 10s heal ana/1 ben/1
at 60s cancel twins by desk
at 70s cancel park by app
