# ana is left with one record of three, but it has her booking, so nothing is lost.
calendars ana ben
clients desk
delay 5ms 5ms
at 0ms book twins by desk from 2027-01-11T09:00 to 2027-01-11T12:00 with ana ben
at 1s crash ana/1
at 1s crash ana/2
