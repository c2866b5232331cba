# Losses are named in the report's order, which isn't the order of the commits. A booking that was
# refused loses nothing.
replicas 1
calendars ana ben cleo
clients desk
delay 5ms 5ms
at 100ms book zoo by desk from 2027-01-12T09:00 to 2027-01-12T12:00 with ben cleo ana
at 0ms book twins by desk from 2027-01-11T09:00 to 2027-01-11T12:00 with ana
at 200ms book clash by desk from 2027-01-11T09:00 to 2027-01-11T12:00 with ana ben
at 1s crash ana/1
at 1s crash ben/1
