calendars ana ben
clients desk
at 0ms book twins by desk from 2027-01-11T09:00 to 2027-01-11T12:00 with ana ben
at 10s cut ana/1 desk
at 10s cut ana/1 ana/2
at 10s cut ana/1 ana/3
at 10s cut ana/1 ben/1
at 10s cut ana/1 ben/2
at 10s cut ana/1 ben/3
at 20s cancel twins by desk
at 30s crash ana/2
at 30s crash ana/3
at 30s crash ben/1
at 30s crash ben/2
at 30s crash ben/3
