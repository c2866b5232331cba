# A cancel waits for the move that makes its booking, whose only final yes is from the nanny it leaves.
replicas 1
calendars ana ben
clients desk app
at 0s book twins by desk from 2027-01-11T09:00 to 2027-01-11T12:00 with ana
at 1s cut desk ben/1
at 1s cut ana/1 ben/1
at 2s move twins as zoo by desk from 2027-01-11T09:00 to 2027-01-11T12:00 with ben
at 5s cancel zoo by app
at 10s heal desk ben/1
at 10s heal ana/1 ben/1
