calendars ana
clients desk app
at 0ms book one by desk from 2027-01-11T09:00 to 2027-01-11T10:00 with ana
at 0ms book two by desk from 2027-01-11T10:00 to 2027-01-11T11:00 with ana
at 0ms book three by desk from 2027-01-11T11:00 to 2027-01-11T12:00 with ana
at 10s cut desk ana/1
at 11s cancel one by desk
at 20s heal desk ana/1
at 20s cut desk ana/2
at 21s cancel two by desk
at 30s heal desk ana/2
at 30s cut desk ana/3
at 31s cancel three by desk
at 40s heal desk ana/3
at 50s book morning by app from 2027-01-11T09:00 to 2027-01-11T12:00 with ana
