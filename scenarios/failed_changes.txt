calendars ana ben cleo
clients desk app
at 0ms book twins by desk from 2027-01-11T09:00 to 2027-01-11T12:00 with ana ben
at 10s book zoo by app from 2027-01-11T15:00 to 2027-01-11T17:00 with cleo
at 20s move twins as tea by desk from 2027-01-11T14:00 to 2027-01-11T16:00 with ana cleo
at 30s book park by app from 2027-01-11T11:00 to 2027-01-11T13:00 with ben
at 40s book swim by app from 2027-01-11T14:00 to 2027-01-11T16:00 with ana
at 50s crash desk
at 60s cancel twins by desk
at 70s move tea as supper by app from 2027-01-11T18:00 to 2027-01-11T20:00 with ben
