# Every request ends before its time is up.
calendars ana ben
clients desk app
at 0ms book twins by desk within 1s from 2027-01-11T09:00 to 2027-01-11T12:00 with ana ben
at 10s book picnic by app within 500ms from 2027-01-11T11:00 to 2027-01-11T14:00 with ben
at 20s move twins as zoo by app within 24h from 2027-01-11T10:00 to 2027-01-11T13:00 with ana
at 30s book swim by desk within 1.5s from 2027-01-11T09:00 to 2027-01-11T10:00 with ben
at 40s cancel swim by app within 24h
