# A rival keeps trying for 90 days, behind a booking that's stuck on a broken link.
replicas 1
calendars ana ben
clients desk app
at 1s cut desk ben/1
at 1s cut ana/1 ben/1
at 2s book twins by desk from 2027-01-11T09:00 to 2027-01-11T12:00 with ana ben
at 3s book park by app from 2027-01-11T10:00 to 2027-01-11T11:00 with ana
at 90d heal desk ben/1
at 90d heal ana/1 ben/1
