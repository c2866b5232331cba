# A power cut takes all of ana's records, and with them a booking that ben still has.
calendars ana ben
clients desk
delay 5ms 5ms
at 0ms book twins by desk from 2027-01-11T09:00 to 2027-01-11T12:00 with ana ben
at 1s crash ana/1
at 1s crash ana/2
at 1s crash ana/3
at 2s restart ana/1
at 2s restart ana/2
at 2s restart ana/3
stop 3s
