# Reviews

## 2027-01-09, after the ticket on limits (150983c)

I found four bugs. None breaks the spec's three rules, or the ticket's two that must hold.

### What I tried
- About 170,000 random scenarios, with 1 to 7 replicas, changes, limits, crashes, cuts and lost,
  repeated and late messages. A separate program checked each printed report for overlaps, unfair
  refusals, wrong calendars, unreported losses, late attempts and the moment of giving up. Each was
  run again with no limits, and with limits that were met, many by 1ms. Nothing was wrong.
- Odd times, dates and names (`within` and `by` among them), CRLF, an empty file, a folder, the
  largest seed, and a report piped back in. Nothing was wrong.
- `search` with 1 to 255 replicas and a million calendars, 5,000 rivals, 1,000 rival changes, and a
  client that crashes with 3,000 bookings under way. All ended, in the times that README.md suggests.
- Long outages, and each rule and gap in NOTES.md and README.md about limits and changes, by hand.

### Bugs, worst first
Give each input to `nannies run -`.

**1. A family waits 102 seconds past its limit, for an attempt that has already aborted.**

    replicas 1
    calendars ana ben
    clients desk app
    at 0s book swim by desk from 2027-01-11T09:00 to 2027-01-11T12:00 with ben
    at 1s cut app ben/1
    at 2s book park by app within 500ms from 2027-01-11T09:00 to 2027-01-11T12:00 with ana ben
    at 104s heal app ben/1

- Right: `app gives up` at 2500ms or soon after. The ticket says that a client gives up "as soon as
  it can". The attempt can't commit after 2179ms, ana/1 knows so, and app can reach ana/1 all along.
  README.md excuses an attempt that's stuck on a broken link, but this one has ended. Its "as soon
  as it learns" is met only to the letter.
- Seen: `2179ms  ana/1 aborts attempt 1`, and then nothing until `104905ms  app gives up`. Without
  the last line, park ends `undecided`. Three replicas, with app cut from all of ben's, wait as long.

**2. A cancel is refused during an attempt at its booking, which then commits.**

    replicas 1
    calendars ana ben
    clients desk app
    at 1s cut desk ben/1
    at 1s cut ana/1 ben/1
    at 2s book twins by desk from 2027-01-11T09:00 to 2027-01-11T12:00 with ana ben
    at 5s cancel twins by app
    at 10s heal desk ben/1
    at 10s heal ana/1 ben/1

- Right: the cancel waits, and commits after twins does. NOTES.md says "A change that meets an
  attempt at its booking waits for that attempt to end", and allows this refusal only before the
  booking or between attempts. twins has one attempt, from 2000ms to 10239ms, and the cancel meets
  it: ana says try later at 5005ms. (Rule 4 alone would allow the refusal.)
- Seen: `5071ms  app refuses the cancel, as twins doesn't stand`. twins then commits, so the family
  is left with the booking that it canceled.

**3. Two bookings and a long outage take minutes.**

    replicas 1
    calendars ana ben
    clients desk app
    at 1s cut desk ben/1
    at 1s cut ana/1 ben/1
    at 2s book twins by desk from 2027-01-11T09:00 to 2027-01-11T12:00 with ana ben
    at 3s book park by app from 2027-01-11T10:00 to 2027-01-11T11:00 with ana
    at 1y heal desk ben/1
    at 1y heal ana/1 ben/1

- Right: seconds at most. Without park, it takes 0.1 s. README.md does say that time grows with the
  square of the attempts, but it calls 10,000 bookings practical, and outages of a year tested.
- Seen, with `summary` on a release build: the right answer after 239 s. Healing at `90d` takes
  13 s, and at `30d` 1.6 s. With 20 bookings like park, `14d` takes 136 s. With three replicas, two
  of ben's crashed in place of the cuts, and 100 like park, `stop 1d` takes 58 s.

**4. Time is refused while the cancel that frees it is undecided.**

    replicas 1
    calendars ana ben
    clients desk app
    at 0s book twins by desk from 2027-01-11T09:00 to 2027-01-11T12:00 with ana ben
    at 1s cut desk ben/1
    at 1s cut ana/1 ben/1
    at 2s cancel twins by desk
    at 5s book park by app from 2027-01-11T09:00 to 2027-01-11T12:00 with ana ben
    at 10s heal desk ben/1
    at 10s heal ana/1 ben/1

- Right: park waits, and commits after the cancel. NOTES.md says "Time that a change would free is
  neither given out nor refused while that change is undecided". The cancel is undecided from 2000ms
  to 10246ms, and ana holds it. (Rule 4 alone would allow the refusal, so NOTES.md may say too much.)
- Seen: app doubts ana's no twice, and then `5250ms  app refuses the booking, as its time is taken`.
  Both calendars end empty.

### For the owner to decide
These look deliberate, but could hurt a user. I saw each of them.
- **A booking can commit long after its limit.** Cut app from ana's only replica from 1s to 104s, and
  book `within 500ms` at 2s. No replica hears of it until the link heals, and it commits at 104907ms.
  The family may have rung someone else by then. Should a client try to abort once time is up?
- **A cancel that overtakes its booking is refused, and the booking then commits.** Cut desk from all
  of ana's replicas from 1s to 10s, book by desk at 2s, and cancel by app at 5s. Should it wait?
- **A calendar that loses most of its records blocks other nannies for good.** Crash ben/1 and ben/2,
  and book ana and ben: ana's time stays `only held`. A booking that they already share can't be
  canceled, and a cancel with a limit isn't given up either. It stays `undecided`.
- **A limit can fall after the default stop.** Behind that hold, a booking `within 10m` ends
  `undecided` at 213000ms, and not `given up`. The ticket keeps the default stop as it was.
- **A family may never be told of a commit.** If its client crashed, the heading says so. If the
  client is only cut off for good, just after it proposes, the heading is a plain `committed`.
