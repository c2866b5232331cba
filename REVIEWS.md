# Reviews

## 2027-01-09, after the ticket on limits (150983c)

I found four bugs. None breaks the spec's three rules, or the ticket's two that must hold.

### What I tried
- About 170,000 random scenarios, with 1 to 7 replicas, changes, limits, crashes, cuts and lost,
  repeated and late messages. A separate program checked each printed report for overlaps, unfair
  refusals, wrong calendars, unreported losses, late attempts and the moment of giving up. Each was
  run again with no limits, and with limits that were met, many by 1ms. Nothing was wrong.
- Odd times, dates and names (`within` and `by` among them), CRLF, an empty file, a folder, the
  largest seed, and a report piped back in. Nothing was wrong.
- `search` with 1 to 255 replicas and a million calendars, 5,000 rivals, 1,000 rival changes, and a
  client that crashes with 3,000 bookings under way. All ended, in the times that README.md suggests.
- Long outages, and each rule and gap in NOTES.md and README.md about limits and changes, by hand.

### Bugs, worst first
Give each input to `nannies run -`.

**1. A family waits 102 seconds past its limit, for an attempt that has already aborted.**

    replicas 1
    calendars ana ben
    clients desk app
    at 0s book swim by desk from 2027-01-11T09:00 to 2027-01-11T12:00 with ben
    at 1s cut app ben/1
    at 2s book park by app within 500ms from 2027-01-11T09:00 to 2027-01-11T12:00 with ana ben
    at 104s heal app ben/1

- Right: `app gives up` at 2500ms or soon after. The ticket says that a client gives up "as soon as
  it can". The attempt can't commit after 2179ms, ana/1 knows so, and app can reach ana/1 all along.
  README.md excuses an attempt that's stuck on a broken link, but this one has ended. Its "as soon
  as it learns" is met only to the letter.
- Seen: `2179ms  ana/1 aborts attempt 1`, and then nothing until `104905ms  app gives up`. Without
  the last line, park ends `undecided`. Three replicas, with app cut from all of ben's, wait as long.

**2. A cancel is refused during an attempt at its booking, which then commits.**

    replicas 1
    calendars ana ben
    clients desk app
    at 1s cut desk ben/1
    at 1s cut ana/1 ben/1
    at 2s book twins by desk from 2027-01-11T09:00 to 2027-01-11T12:00 with ana ben
    at 5s cancel twins by app
    at 10s heal desk ben/1
    at 10s heal ana/1 ben/1

- Right: the cancel waits, and commits after twins does. NOTES.md says "A change that meets an
  attempt at its booking waits for that attempt to end", and allows this refusal only before the
  booking or between attempts. twins has one attempt, from 2000ms to 10239ms, and the cancel meets
  it: ana says try later at 5005ms. (Rule 4 alone would allow the refusal.)
- Seen: `5071ms  app refuses the cancel, as twins doesn't stand`. twins then commits, so the family
  is left with the booking that it canceled.

**3. Two bookings and a long outage take minutes.**

    replicas 1
    calendars ana ben
    clients desk app
    at 1s cut desk ben/1
    at 1s cut ana/1 ben/1
    at 2s book twins by desk from 2027-01-11T09:00 to 2027-01-11T12:00 with ana ben
    at 3s book park by app from 2027-01-11T10:00 to 2027-01-11T11:00 with ana
    at 1y heal desk ben/1
    at 1y heal ana/1 ben/1

- Right: seconds at most. Without park, it takes 0.1 s. README.md does say that time grows with the
  square of the attempts, but it calls 10,000 bookings practical, and outages of a year tested.
- Seen, with `summary` on a release build: the right answer after 239 s. Healing at `90d` takes
  13 s, and at `30d` 1.6 s. With 20 bookings like park, `14d` takes 136 s. With three replicas, two
  of ben's crashed in place of the cuts, and 100 like park, `stop 1d` takes 58 s.

**4. Time is refused while the cancel that frees it is undecided.**

    replicas 1
    calendars ana ben
    clients desk app
    at 0s book twins by desk from 2027-01-11T09:00 to 2027-01-11T12:00 with ana ben
    at 1s cut desk ben/1
    at 1s cut ana/1 ben/1
    at 2s cancel twins by desk
    at 5s book park by app from 2027-01-11T09:00 to 2027-01-11T12:00 with ana ben
    at 10s heal desk ben/1
    at 10s heal ana/1 ben/1

- Right: park waits, and commits after the cancel. NOTES.md says "Time that a change would free is
  neither given out nor refused while that change is undecided". The cancel is undecided from 2000ms
  to 10246ms, and ana holds it. (Rule 4 alone would allow the refusal, so NOTES.md may say too much.)
- Seen: app doubts ana's no twice, and then `5250ms  app refuses the booking, as its time is taken`.
  Both calendars end empty.

### For the owner to decide
These look deliberate, but could hurt a user. I saw each of them.
- **A booking can commit long after its limit.** Cut app from ana's only replica from 1s to 104s, and
  book `within 500ms` at 2s. No replica hears of it until the link heals, and it commits at 104907ms.
  The family may have rung someone else by then. Should a client try to abort once time is up?
- **A cancel that overtakes its booking is refused, and the booking then commits.** Cut desk from all
  of ana's replicas from 1s to 10s, book by desk at 2s, and cancel by app at 5s. Should it wait?
- **A calendar that loses most of its records blocks other nannies for good.** Crash ben/1 and ben/2,
  and book ana and ben: ana's time stays `only held`. A booking that they already share can't be
  canceled, and a cancel with a limit isn't given up either. It stays `undecided`.
- **A limit can fall after the default stop.** Behind that hold, a booking `within 10m` ends
  `undecided` at 213000ms, and not `given up`. The ticket keeps the default stop as it was.
- **A family may never be told of a commit.** If its client crashed, the heading says so. If the
  client is only cut off for good, just after it proposes, the heading is a plain `committed`.

## 2027-01-09, a second look at the same code (5efe631)

I looked where the review above didn't: at whether requests end (rule 5), at runs that are stopped
early, and at other kinds of size. I found two more bugs. Neither breaks the spec's three rules.

### What I tried
- 60,000 random scenarios with 1 to 9 replicas, fixed and zero delays, every message repeated, nodes
  that stay down, and outages of up to 60,000 round trips. All that kept a majority of each
  calendar's records went quiet, with nothing undecided or held. So did 200,000 runs of `search`.
- About 37,000 in which a minority of the replicas have links cut for good. Where no client crashed,
  every request ended.
- 60,000 stopped at a random moment, each through `run`, `summary` and `trace`. The three agreed, no
  outcome changed when the run went on, no two booked times overlapped, and no loss was hidden.
- One booking with 300 nannies, half of the messages lost or late, crowds of rivals with faults, a
  year of nightly restarts, and a replica that missed 3,000 cancels. None took over 11 s.
- ISO times, the years 0 and 9999, a byte order mark, other scripts, a link, the same file twice and
  a full disk. Nothing was wrong.

### Bugs, worst first

**1. A booking a day for a year takes two and a half minutes, if one calendar has stopped.**

    { printf 'calendars ana ben\nclients desk\nat 0s crash ben/1\nat 0s crash ben/2\n'
      for n in $(seq 0 364); do
        day=$(date -d "2027-01-11 +$n days" +%F)
        echo "at ${n}d book care$n by desk from ${day}T09:00 to ${day}T12:00 with ana ben"
      done
    } | nannies run -

- Right: `365 undecided`, in seconds at most. Without the crashes, it takes 0.01 s. README.md says
  that time goes by the number of attempts, and calls 10,000 bookings practical.
- Seen, on a release build: that answer after 154 s. The first 90 days take 17 s. 3,000 such
  bookings, a minute apart and so all within three days, take 156 s with `summary`.
- This isn't the input of bug 3 above. No two bookings clash, and each has just one attempt.

**2. A booking of free time is left `undecided`, though every fault has been mended.**

    seed 1332
    calendars ana ben zoe
    clients desk app
    at 0s cut zoe/1 zoe/3
    at 0s cut zoe/2 zoe/3
    at 0s crash zoe/1
    at 0s restart zoe/1
    at 1s book twins by desk from 2027-01-11T09:00 to 2027-01-11T12:00 with ana ben zoe
    at 2s book park by app from 2027-01-11T09:00 to 2027-01-11T12:00 with ana ben
    at 300s heal zoe/1 zoe/3
    at 300s heal zoe/2 zoe/3
    at 302s cut desk ana/3
    at 302s cut desk ben/3
    at 303s cancel twins by desk
    at 304s heal desk ana/3
    at 304s heal desk ben/3

- Right: park commits. From 304s its time is free, every node is up, and no message is lost or late.
  Rule 5 says that it then ends, and the scenario sets no `stop`. The default stop is where README.md
  puts it, but 77dd2f3 took the same result for a bug.
- Seen: app doubts a no at 375553ms and another at 442375ms, and then
  `Stopped with work left at 514000ms: 2 committed, 1 undecided`. With `stop 1h`, park commits at
  515724ms, which is 211 s after the last fault. It's rare: 3 of the seeds from 1 to 5,000 do it.

### For the owner to decide
These look deliberate, but could mislead a user. I saw each of them.
- **A family can wait without end for time that's plainly taken.** Book swim with cleo, and then crash
  cleo/3. Crash zoe/1 and zoe/2, and book ana and zoe for the same hours, so that ana is held. A
  booking of those hours with ana and cleo hears cleo's no votes, but ana's try later is final
  first. After an hour and 91 attempts it's `undecided`, and `within 1m` it's `given up`. Without
  the hold on ana, it's refused in 41ms. Should a client hear every calendar out?
- **Another nanny's fault can turn `abandoned` into `undecided`.** Cut desk from all of ana's replicas,
  book ana, and crash desk. No replica has the booking, and it's `abandoned`. Now also crash ben/1
  and ben/2, and restart ben/1. It's `undecided`, even with `stop 1y`, though it can never commit.
- **A `#` in the middle of a word starts a comment.** A line that ends `with ana#2 ben` books ana alone,
  with no warning. And a file whose lines end in a bare CR is one line, so if it begins with a
  comment, the report is `All quiet: no bookings`.
