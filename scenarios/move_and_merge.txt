calendars ana ben
clients desk app
lost 10%
repeated 30%
at 0ms cut desk ana/1
at 1s book twins by desk from 2027-01-11T09:00 to 2027-01-11T12:00 with ana ben
at 30s cut app ana/2
at 31s move twins as tea by app from 2027-01-11T14:00 to 2027-01-11T16:00 with ben
at 60s heal desk ana/1
at 60s heal app ana/2
at 60s crash ana/3
at 61s restart ana/3
at 90s cancel twins by desk
at 120s book park by desk from 2027-01-11T10:00 to 2027-01-11T11:00 with ana ben
