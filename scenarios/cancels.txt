# A cancel frees its booking's time. A booking that doesn't stand can't be canceled.
calendars ana ben
clients desk app
at 0ms book twins by desk from 2027-01-11T09:00 to 2027-01-11T12:00 with ana ben
at 10s book picnic by app from 2027-01-11T11:00 to 2027-01-11T14:00 with ben
at 20s cancel twins by app
at 30s book zoo by app from 2027-01-11T11:00 to 2027-01-11T14:00 with ben
at 40s cancel twins by desk
at 50s cancel picnic by desk
