# Two clients want ben at the same time, and his replicas hear from them in different orders.
calendars ana ben cleo
clients desk app
delay 5ms 5ms

at 0ms cut desk ben/3
at 0ms book twins by desk from 2027-01-11T09:00 to 2027-01-11T12:00 with ana ben
at 1ms book picnic by app from 2027-01-11T11:00 to 2027-01-11T14:00 with ben cleo
at 2ms heal desk ben/3

# This one begins just as the first ends.
at 200ms book nap by app from 2027-01-11T12:00 to 2027-01-11T15:00 with ben cleo
