# A cancel and a move run out of time behind a move that's stuck.
replicas 1
calendars ana ben
clients desk app
at 0ms book park by app from 2027-01-11T09:00 to 2027-01-11T11:00 with ana
at 0ms book swim by app from 2027-01-11T14:00 to 2027-01-11T15:00 with ana
at 1s cut desk ben/1
at 1s cut ana/1 ben/1
at 2s move park as zoo by desk from 2027-01-11T16:00 to 2027-01-11T18:00 with ana ben
at 3s cancel park by app within 1s
at 5s move swim as pool by app within 1s from 2027-01-11T17:00 to 2027-01-11T18:00 with ana
at 10s heal desk ben/1
at 10s heal ana/1 ben/1
