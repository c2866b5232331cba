# A move may overlap the booking that it replaces, and frees the time that it leaves.
calendars ana ben cleo
clients desk app
at 0ms book twins by desk from 2027-01-11T09:00 to 2027-01-11T12:00 with ana ben
at 10s move twins as brunch by app from 2027-01-11T10:00 to 2027-01-11T13:00 with cleo ana
at 20s book park by desk from 2027-01-11T09:00 to 2027-01-11T12:00 with ben
at 30s cancel twins by desk
at 40s book early by desk from 2027-01-11T08:00 to 2027-01-11T10:00 with ana
at 50s move brunch as lunch by desk from 2027-01-11T12:00 to 2027-01-11T15:00 with ana ben
