# nannies

A simulator of a nanny agency that books shared care across several calendars, on replicas that
keep no common log order, as in the TAPIR protocol. It loses, repeats and delays messages, crashes
clients and replicas, and reports each booking's path to its outcome.

    stet release -o out/nannies

    out/nannies run scenarios/race.txt        # each booking's path, and the calendars at the end
    out/nannies summary scenarios/race.txt    # the same, without the paths and the faults
    out/nannies trace scenarios/crashes.txt   # every message
    out/nannies generate --seed 7 --replicas 5 | out/nannies run -
    out/nannies generate --changes 10         # adds random cancels and moves
    out/nannies search 1000                   # audits the scenarios that seeds 1 to 1000 generate

One of the paths from the first of those:

    picnic (ben, cleo; 2027-01-11T11:00 to 2027-01-11T14:00): refused
          1ms  app proposes attempt 1
         11ms  app has a final yes from cleo: fast quorum (yes, yes, yes)
         21ms  app has a final try later from ben: second round (try later, try later, yes)
         21ms  app aborts attempt 1
         54ms  app proposes attempt 2
         64ms  app has a final no from ben: fast quorum (no, no, no)
         64ms  app aborts attempt 2
         64ms  app refuses the booking, as its time is taken

A booking is `committed`, `refused`, `given up` (it ran out of time), `abandoned` (its client
crashed and it didn't commit), `not taken` (its client was down) or `undecided` (the run stopped
first). The exit code is 1 if the audit says `BROKEN` or `LOST` or a searched run never went quiet,
and 2 for bad input.

A *change* cancels a booking, or moves it: it ends the booking and makes a new one, in one
transaction over the calendars of both. A booking *stands* from its commit until a change to it
commits. Changes have the same six outcomes and paths of their own, and count in the totals, as
they do in those of `search`. A change waits for an attempt at its booking that has had a final yes.

    park (ana; 2027-01-11T09:00 to 2027-01-11T12:00): committed, then moved to zoo
    zoo (cleo; 2027-01-11T10:00 to 2027-01-11T13:00; in place of park): committed, then canceled
    cancel zoo: committed

A crashed replica loses its record, so bookings don't survive a power cut. A standing booking is
*lost from* a calendar that ends the run with no majority of its records and doesn't list it, even
as only held. The audit names each loss, as it does for scenarios/power_cut.txt:

    LOST    A booking commits in every calendar or in none, and only once: twins from ana

Such a calendar can also lose a change, and still list a booking that has ended, as in
test/fixtures/lost_cancel.txt:

    LOST    A booking is canceled or moved in every calendar or in none, and only once: twins in ana

## Scenarios

    replicas 3         # for each calendar, from 1 to 255
    delay 1ms 10ms     # the least and the most that a message takes
    lost 0%            # of messages
    repeated 0%
    late 0%            # by up to 20 round trips
    seed 1             # these six lines show the defaults
    stop 60s           # by default, when all is quiet, or else 10,000 round trips after the
                       # last `at`, or a tenth of that line's time after it if that's longer

    calendars ana ben  # declare a name before you use it
    clients desk

    at 0ms book twins by desk from 2027-01-11T09:00 to 2027-01-11T12:00 with ana ben
    at 3ms cut desk ben/1          # messages sent either way are lost
    at 5ms crash ana/2             # ana's second replica
    at 6ms crash ana/3 if spare    # skipped if it would leave ana without a majority of records
    at 8ms crash desk
    at 50ms restart ana/2
    at 60ms heal desk ben/1
    at 1s move twins as zoo by desk from 2027-01-11T10:00 to 2027-01-11T13:00 with ana
    at 2s cancel zoo by desk       # any client may change a booking from an earlier line
    at 3s book park by desk within 500ms from 2027-01-11T10:00 to 2027-01-11T11:00 with ana
    at 4s cancel park by desk within 2s

A `#` that begins a word starts a comment. Outside a comment, a word with a `#` anywhere else is
refused. A line ends with a line feed, a carriage return, or a carriage return and a line feed.

## Limits

A `book`, `cancel` or `move` line may have `within TIME` just after its client, as the last two
above do. The time counts from the line's `at`, and can't be zero. scenarios/giving_up.txt has some.
- No attempt begins once the time is up. A client that's waiting to try again gives up right then.
- If an attempt is under way, the client gives up as soon as it learns that the attempt has aborted.
  Until then, replicas might commit it. **So an answer can come after the limit, and can be
  `committed`.** If the attempt is stuck on a broken link, the request stays open for as long.
- Once the time is up, the client asks every replica of the request's calendars for the attempt's
  outcome, at once and at each timeout. So it learns of an abort or a commit from any that knows of
  it and that it can reach, even one that's in a merge.
- What's `given up` never commits. A booking that it would have canceled or moved is left as it was.
- Giving up isn't a refusal or a fault: the time may be free, and the exit code doesn't change.
- If every request ends before its time is up, the run prints just what it would with no limits.

## How large a run can be

Records are never trimmed, so a run's time grows with the square of each calendar's attempts, or
faster. About 10,000 bookings on three calendars is practical, or 1,000 that want the same time at
once, though `--bookings` and `--changes` allow a million. A change counts as a booking does. With
three replicas each:

| Bookings | Calendars | Time | Memory |
|-|-|-|-|
| 10,000 generated | 3 | 2 s | 30 MB |
| 30,000 generated | 3 | 25 s | 85 MB |
| 100,000 generated | 100 | 20 s | 280 MB |
| 1,000 rivals at once | 3 | 1 s | 15 MB |
| 5,000 rivals at once | 3 | 20 s | 70 MB |
| 5,000 generated, and 5,000 changes | 3 | 3 s | 30 MB |
| 50,000 generated, and 50,000 changes | 100 | 27 s | 310 MB |
| One, moved 3,000 times within the same hours | 2 | 3 s | 10 MB |
| One a day for a year, with a calendar that has stopped | 2 | 4 s | 15 MB |
| 20 rivals, behind one that's stuck for a year | 2 | 0.5 s | 15 MB |
| One that keeps trying for a year, with a calendar that has stopped | 2 | 5 s | 15 MB |

Nodes that are stuck wait longer as an outage goes on, so with the default delays, each tries fewer
than 2,000 times in a year for each attempt. The last row is slower because each of its attempts is
stuck too. A network that loses messages takes more tries.

## The protocol

Each calendar has its own replicas. The numbers in brackets are for three of them, and for five.

1. **Vote.** A client proposes a booking to every replica of each calendar. Each answers by itself:
   no if the time is booked, try later if it's held for another proposal, and otherwise yes, which
   holds it. A change is proposed in the same way, and also needs its booking to be booked there,
   with no other change to it held or applied.
2. **Settle.** A fast quorum of matching votes [3, 4] is the calendar's final answer. Otherwise the
   client picks an answer from a majority's votes [2, 3], which is final once a majority confirms it.
3. **End.** The proposal commits if every calendar's final answer is yes, and aborts if any isn't.
   After a try later, the client makes a new attempt, unless its time is up. Replicas first note the
   outcome, and apply it only when a majority has noted it, so no merge can miss why a time came free.
4. **Merge.** A crashed replica loses its record. When it restarts, a leader merges a majority's
   records and starts a new view. It keeps settled answers, and votes that could have been a fast
   quorum. All others become try later.
5. **Take over.** A replica that sees no end to a proposal finishes it. It has the answers settled
   by a merge, and never judges votes, so it can't contradict a client that's only slow.
6. **Refuse.** A replica may have missed a change, so even a final no can be out of date. Each no
   comes with the entries that it rests on. A client refuses only if they show a booking in the way
   that a majority knows of no change to, or that the booking to be changed has ended, or that it's
   unknown to a majority in every calendar that an attempt at it involves. If one calendar says so,
   the client asks the rest while it waits. With no reason to refuse, it tells the replicas of the
   commits that they missed, and tries again.

The nodes' rules are in src/replica.stet and src/client.stet and what they import, and use no clock
or network. src/simulator.stet supplies those, and src/audit.stet watches every run.
src/rules.stet states the agency's rules, and src/safety/ has their proof, none of which runs.

## What's proved and what's tested

**Proved, for all of the nodes together** (src/rules.stet), at every point of every run, with any
number of calendars and clients and up to 255 replicas each:
- No nanny has two standing bookings that overlap. No booking commits twice, even once it has
  ended.
- A change commits only once its booking has, and at most one change to a booking commits.
- An attempt that has committed anywhere has aborted nowhere. In each of its calendars, if a
  majority of the replicas have records, one of those has its yes. A move is one such attempt, over
  the calendars of both bookings.
- A calendar never gives an attempt two different final answers, and every merge for a later view
  keeps a final answer.
- A refusal's reason was true at some moment between the first reply to its attempt and the refusal.
  Either a standing booking had the time for one of its nannies, other than the one being moved, or
  the booking to be changed didn't stand.
- If an attempt at a booking had a final yes from any of its calendars before a change was first
  answered, the change isn't refused as not standing until that attempt has aborted, or another
  change has ended the booking. A move counts as an attempt at its new booking.
- The attempt after which a client gives up never commits, anywhere.

These hold however messages are lost, repeated, delayed or reordered, whenever timeouts go off, and
however many nodes crash. They're about the nodes' real code, and not a model of it. They assume
that a message arrives only as it was sent, that an attempt names each calendar once, and that no
attempt is started twice, as it would be if a booking were taken twice or a retry timer went off
twice. They say nothing of a step that panics. And a calendar that has lost half of its records or
more may still forget a booking or a change that the other calendars have.

**Proved, for one node's step.** Two proposals *clash* if they want the same time, or make or change
the same booking. A move's own booking isn't in its way, and nor is one that the replica has ended.
- A replica votes no exactly when it has booked a clashing proposal, or has neither booked nor held
  the booking to be changed. It votes yes exactly when it has no clashing proposal, held or booked,
  and has booked any booking that's to be changed.
- Between merges, a replica settles an answer or applies an outcome only if asked in its own view.
- A client, or a replica that takes over, takes an answer as final only with a fast quorum of votes
  or a majority of confirmations, all from one view. It gets an attempt's outcome from the final
  answers or from a replica that has it, and never takes it back. It has a calendar apply the
  outcome only once a majority there has noted it.
- A timer tells a client when a request's time is up. Until then, it doesn't give the request up.
  From then until any restart, it neither tries it again nor refuses it. That it does give up is
  only tested.
- A leader merges only records that were handed in for its view, from a majority of different
  replicas. A merge never makes up a proposal, a yes, a no or an outcome.

**Proved, of the commands:**
- Among the commits that it has recorded, the audit finds every loss and no others. A loss is where
  a calendar with no majority of its records lacks a standing booking, or lists one that has ended.
  It lists a booking if a record books or holds time for it, and none has applied a change to it.
  Recording the commits, counting a calendar's records and printing the losses are only tested.
- `search` exits with 1 exactly when it has marked a run as wrong. Spotting such runs and printing
  them are only tested.

**Only tested:**
- That anything gets done. Nodes that never answered would meet the rules above. So it's tests that
  show a free or freed time is booked, every booking and change ends once faults stop, and every
  replica that has heard of an attempt applies its outcome. They use random orders of messages,
  timers and crashes, changes of view that overlap, outages of up to a year, hand-written rare
  schedules, and a plain calendar.
- That in a quiet run, a calendar with a majority of its records lists just its standing bookings.
- That the simulator meets the proofs' assumptions, and loses, repeats and delays messages and
  cancels timers as a scenario asks.
- That a client makes no further attempt at a booking or a change that it has committed or refused.
- That a limit's timer goes off at the very millisecond. That the client then gives up: at once if
  it's waiting to try again, or else when it learns that its attempt has aborted. That every earlier
  attempt at what it gives up has aborted too.
- That once its time is up, a client learns an outcome from any replica in reach that has it.
- That a change to a booking that never began is refused in the end, and that one which waits
  commits.
- That an outage of ten minutes is recovered from with the usual waits, that a longer one delays
  answers by no more than a twentieth of its length, and that a year of one takes seconds.
- That limits which are all met change nothing that's printed.
- That the audit's lines and the exit code agree with the printed report, in random runs with any
  number of crashes.
- That a time is taken exactly as written or refused, which is compared with exact arithmetic.
- That only a `#` that begins a word starts a comment, and that no other word is dropped.
- The rest of the audit, of reading and generating scenarios and of the reports, and the other
  commands' exit codes.

**Checked as it runs:** the audit checks the five rules that it prints (1 to 5 in
NOTES.md) on every run, without relying on the proofs. It also checks that nothing is both given up
and committed, on its second line for a booking and its fifth for a change. A commit that's missing
from a calendar is `BROKEN` if the calendar has a majority of its records. If it hasn't, what it
lists wrongly is `LOST`, and the report marks the calendar, as in `ana (only 1 of 3 records left)`.
