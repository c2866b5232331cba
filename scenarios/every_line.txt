replicas 3         # Each calendar has this many, from 1 to 255.
delay 1ms 10ms     # These are the least and the most time that a message takes.
lost 0%            # This share of messages never arrives.
repeated 0%        # This share arrives twice.
late 0%            # This share takes up to 20 round trips longer.
seed 1             # The random choices start from this.
stop 60s           # The run goes on no longer than this.

calendars ana ben  # A name has to be declared before it's used.
clients desk app

at 0s book twins by desk from 2027-01-11T09:00 to 2027-01-11T12:00 with ana ben
at 1s cut desk ben/1        # Messages between desk and ben's first replica are lost, both ways.
at 2s move twins as zoo by desk from 2027-01-11T10:00 to 2027-01-11T13:00 with ben
at 3s heal desk ben/1
at 4s crash ana/2
at 5s restart ana/2
at 6s crash ana/3 if spare  # This is skipped if it would leave ana no majority of her records.
at 7s restart ana/3
at 8s crash desk
at 9s cancel zoo by app     # Any client may change a booking from an earlier line.
at 10s restart desk
at 11s book park by desk within 500ms from 2027-01-11T10:00 to 2027-01-11T11:00 with ana
at 12s cancel park by desk within 2s
