# A booking that's stuck on a broken link holds up three others, and one runs out of time.
replicas 1
calendars ana ben
clients desk app
at 1s cut desk ben/1
at 1s cut ana/1 ben/1
at 2s book twins by desk from 2027-01-11T09:00 to 2027-01-11T12:00 with ana ben
at 3s book park by app within 500ms from 2027-01-11T10:00 to 2027-01-11T11:00 with ana
at 4s book picnic by app from 2027-01-11T11:00 to 2027-01-11T12:00 with ana
at 5s book lunch by app within 500ms from 2027-01-11T12:00 to 2027-01-11T13:00 with ana
at 6s book art by app within 200s from 2027-01-11T09:00 to 2027-01-11T10:00 with ana
at 10s heal desk ben/1
at 10s heal ana/1 ben/1
