# A client gives up in the middle of a long wait, just before the run stops.
delay 0ms 0ms
stop 13001ms
calendars ana ben
clients desk app
at 1s crash ben/1
at 1s crash ben/2
at 2s book twins by desk from 2027-01-11T09:00 to 2027-01-11T12:00 with ana ben
at 3s book park by app within 10s from 2027-01-11T09:00 to 2027-01-11T10:00 with ana
at 3s book art by app within 11s from 2027-01-11T11:00 to 2027-01-11T12:00 with ana
