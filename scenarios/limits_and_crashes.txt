# A client crashes after it gives one booking up, and before another's time is up.
replicas 1
calendars ana ben
clients desk app
at 1s cut desk ben/1
at 1s cut ana/1 ben/1
at 2s book twins by desk from 2027-01-11T09:00 to 2027-01-11T12:00 with ana ben
at 3s book park by app within 500ms from 2027-01-11T09:00 to 2027-01-11T10:00 with ana
at 4s book art by app within 3s from 2027-01-11T10:00 to 2027-01-11T11:00 with ana
at 5s crash app
at 5500ms book picnic by app within 1s from 2027-01-11T11:00 to 2027-01-11T12:00 with ana
at 6s restart app
at 10s heal desk ben/1
at 10s heal ana/1 ben/1
