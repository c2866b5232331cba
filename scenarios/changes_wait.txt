# Behind a stuck booking, a cancel runs out of time and a move waits. A later cancel is refused.
calendars ben ana
clients desk app
delay 5ms 5ms
at 1s cut desk ben/1
at 1s cut desk ben/2
at 1s cut desk ben/3
at 1s cut ana/1 ben/1
at 1s cut ana/1 ben/2
at 1s cut ana/1 ben/3
at 1s cut ana/2 ben/1
at 1s cut ana/2 ben/2
at 1s cut ana/2 ben/3
at 1s cut ana/3 ben/1
at 1s cut ana/3 ben/2
at 1s cut ana/3 ben/3
at 2s book twins by desk from 2027-01-11T09:00 to 2027-01-11T12:00 with ben ana
at 5s cancel twins by app within 1s
at 7s move twins as zoo by app from 2027-01-11T10:00 to 2027-01-11T13:00 with ben ana
at 10s heal desk ben/1
at 10s heal desk ben/2
at 10s heal desk ben/3
at 10s heal ana/1 ben/1
at 10s heal ana/1 ben/2
at 10s heal ana/1 ben/3
at 10s heal ana/2 ben/1
at 10s heal ana/2 ben/2
at 10s heal ana/2 ben/3
at 10s heal ana/3 ben/1
at 10s heal ana/3 ben/2
at 10s heal ana/3 ben/3
at 120s book picnic by desk from 2027-01-11T09:00 to 2027-01-11T12:00 with ben ana
at 130s cancel picnic by app
