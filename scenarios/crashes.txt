# Two clients crash, and the replicas finish their bookings.
calendars ana ben
clients desk app
delay 5ms 5ms

# The client is told yes by a fast quorum, and crashes. No replica hears that the answer was final,
# and then one of them loses its record. The merge has to keep the answer.
at 0ms book twins by desk from 2027-01-11T09:00 to 2027-01-11T12:00 with ana
at 6ms cut desk ana/1
at 6ms cut desk ana/2
at 6ms cut desk ana/3
at 11ms crash desk
at 12ms crash ana/3
at 20ms restart ana/3

# Another client crashes before it has any answer, and a replica finishes for it.
at 200ms book sleepover by app from 2027-01-11T19:00 to 2027-01-12T07:00 with ana ben
at 201ms crash app
