# ana's last record is one that never heard of the second booking.
calendars ana ben
clients desk
delay 5ms 5ms
at 0ms book twins by desk from 2027-01-11T09:00 to 2027-01-11T12:00 with ana ben
at 500ms cut desk ana/3
at 600ms book park by desk from 2027-01-12T09:00 to 2027-01-12T12:00 with ana ben
at 1s crash ana/1
at 1s crash ana/2
