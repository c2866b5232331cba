# nannies

This program simulates a nanny agency that books shared care, where one booking needs several
nannies at once. It's for seeing how such bookings stay right when messages are lost and machines
crash. You write a *scenario*, which says what's booked and what goes wrong, and the program plays
it and reports each booking's path to its outcome. The same scenario always gives the same run.

Each nanny has a *calendar*, which is kept by several servers, its *replicas*. As in the TAPIR
protocol, they keep no common order of events. A *client*, such as the agency's front desk, makes an
*attempt* at a booking by proposing it to the replicas, and each one votes yes, no or try later.
Once enough of them agree, the calendar's answer is *final*, and never changes. If the votes alone
are enough for that, they're a *fast quorum*. An attempt *commits* if every calendar's final answer
is yes, and otherwise it *aborts*.

## A first run

This is scenarios/first.txt:

    # Two families want ben, and both want him at eleven.
    calendars ana ben
    clients desk app
    at 0s book twins by desk from 2027-01-11T09:00 to 2027-01-11T12:00 with ana ben
    at 1s book picnic by app from 2027-01-11T11:00 to 2027-01-11T14:00 with ben

Build the program, and run the scenario:

    stet release -o out/nannies
    out/nannies run scenarios/first.txt

It prints this:

    twins (ana, ben; 2027-01-11T09:00 to 2027-01-11T12:00): committed
          0ms  desk proposes attempt 1
         12ms  desk has a final yes from ben: fast quorum (yes, yes, yes)
         16ms  desk has a final yes from ana: fast quorum (yes, yes, yes)
         16ms  desk commits attempt 1

    picnic (ben; 2027-01-11T11:00 to 2027-01-11T14:00): refused
       1000ms  app proposes attempt 1
       1014ms  app has a final no from ben: fast quorum (no, no, no)
       1014ms  app aborts attempt 1
       1014ms  app refuses the booking, as its time is taken

    Calendars
      ana
        2027-01-11T09:00 to 2027-01-11T12:00  twins
      ben
        2027-01-11T09:00 to 2027-01-11T12:00  twins

    All quiet at 1300ms: 1 committed, 1 refused

    Audit
      ok      No nanny has two committed bookings that overlap
      ok      A booking commits in every calendar or in none, and only once
      ok      No answer that was final is reversed
      ok      A booking is refused only if its time is taken
      ok      A booking is canceled or moved in every calendar or in none, and only once

A run is *quiet* when nothing is left to happen. The *audit* watches every run for a broken rule.

## More words

- A *change* cancels a booking, or moves it. A move ends the booking and makes a new one, in one
  attempt over the calendars of both. A booking *stands* from its commit until a change to it
  commits.
- A *request* is a booking or a change. A client may make several attempts at it, one at a time.
- A *node* is a client or a replica. A *round trip* is the time that a node allows for a reply.
- A replica's *record* has all that it knows of each attempt. It's lost if the replica crashes.
- A replica *holds* the time that it has said yes to, until it learns how the attempt ended.
- A *merge* joins the records of a majority of a calendar's replicas, as when one has restarted. They
  all then start again from the merged record. A *view* is the period from one merge to the next,
  and views are numbered from 0. One replica, the view's *leader*, does the merge.

## Commands

| Command | What it does |
|-|-|
| `nannies run FILE` | It prints each request's path, the faults and merges, the calendars and the audit. |
| `nannies summary FILE` | It prints the same, without the paths, the faults and the merges. |
| `nannies trace FILE` | It prints every message, and the audit. |
| `nannies generate` | It prints a random scenario. `--changes 10` adds cancels and moves. |
| `nannies search 1000` | It plays and audits the scenarios that seeds 1 to 1000 generate. |

A FILE of `-` is standard input, so this plays a random scenario:

    out/nannies generate --seed 7 --replicas 5 | out/nannies run -

The exit code is 1 if the audit says `BROKEN` or `LOST`, or if a searched run never went quiet. It's
2 for bad input. scenarios/ has more samples to run, such as race.txt and crashes.txt.

## Reading a report

A request has one of six outcomes. Changes count in the totals, as they do in those of `search`.

| Outcome | What it means |
|-|-|
| `committed` | An attempt committed. The heading adds whether a booking was then moved or canceled. |
| `refused` | Its time is taken, or the booking that it would change doesn't stand. |
| `given up` | It had a limit, and ran out of time. |
| `abandoned` | Its client crashed, and it didn't commit. |
| `not taken` | Its client was down. |
| `undecided` | The run stopped first. |

The audit says `BROKEN` if a node broke a rule. It says `LOST` if crashes took too many records, as
bookings don't survive a power cut. A standing booking is *lost from* a calendar that ends the run
with no majority of its records and doesn't list it, even as only held. The report marks such a
calendar, as in `ana (only 1 of 3 records left)`, and the audit names each loss, as it does for
scenarios/power_cut.txt:

    LOST    A booking commits in every calendar or in none, and only once: twins from ana

Such a calendar can also lose a change, and still list a booking that has ended:

    LOST    A booking is canceled or moved in every calendar or in none, and only once: twins in ana

If a calendar that has a majority of its records lacks a commit, the audit says `BROKEN`.

## Writing a scenario

This is scenarios/every_line.txt, which has every kind of line. All five of its requests commit.

    replicas 3         # Each calendar has this many, from 1 to 255.
    delay 1ms 10ms     # These are the least and the most time that a message takes.
    lost 0%            # This share of messages never arrives.
    repeated 0%        # This share arrives twice.
    late 0%            # This share takes up to 20 round trips longer.
    seed 1             # The random choices start from this.
    stop 60s           # The run goes on no longer than this.

    calendars ana ben  # A name has to be declared before it's used.
    clients desk app

    at 0s book twins by desk from 2027-01-11T09:00 to 2027-01-11T12:00 with ana ben
    at 1s cut desk ben/1        # Messages between desk and ben's first replica are lost, both ways.
    at 2s move twins as zoo by desk from 2027-01-11T10:00 to 2027-01-11T13:00 with ben
    at 3s heal desk ben/1
    at 4s crash ana/2
    at 5s restart ana/2
    at 6s crash ana/3 if spare  # This is skipped if it would leave ana no majority of her records.
    at 7s restart ana/3
    at 8s crash desk
    at 9s cancel zoo by app     # Any client may change a booking from an earlier line.
    at 10s restart desk
    at 11s book park by desk within 500ms from 2027-01-11T10:00 to 2027-01-11T11:00 with ana
    at 12s cancel park by desk within 2s

The first six lines show the defaults, so they can be left out. With no `stop` line, a run that
doesn't go quiet is stopped 10,000 round trips after the latest `at`, or a tenth of that line's time
after it if that's longer.

A `#` that begins a word starts a comment. Outside a comment, a word with a `#` anywhere else is
refused. A line ends with a line feed, a carriage return, or a carriage return and a line feed.

### Limits

A `book`, `cancel` or `move` line may have `within TIME` just after its client, as the last two
above do. This *limit* can't be zero, and the request's *time is up* that long after its `at`.
scenarios/giving_up.txt has some.
- No attempt begins once the time is up. A client that's waiting to try again gives up right then.
- If an attempt is under way, the client gives up as soon as it learns that the attempt has aborted.
  Until then, replicas might commit it. **So an answer can come after the limit, and can be
  `committed`.** If the attempt is stuck on a broken link, the request stays open for as long.
- Once the time is up, the client asks every replica of the request's calendars for the attempt's
  outcome, at once and at each timeout. So it learns of an abort or a commit from any that knows of
  it and that it can reach, even one that's in a merge.
- What's `given up` never commits. A booking that it would have canceled or moved is left as it was.
- Giving up isn't a refusal or a fault. The time may be free, and the exit code doesn't change.
- **A limit counts as met only once the client has heard how its request ended.** It isn't enough
  that replicas have committed it in time, since a client that hasn't heard will ask them. If every
  limit is met, the run prints just what it would with no limits.

### How large a run can be

Records are never trimmed, so a run's time grows with the square of each calendar's attempts, or
faster. About 10,000 bookings on three calendars is practical, or 1,000 that want the same time at
once, though `--bookings` and `--changes` allow a million. A change counts as a booking does. These
runs had three replicas for each calendar:

| Bookings | Calendars | Time | Memory |
|-|-|-|-|
| 10,000 generated | 3 | 2 s | 30 MB |
| 30,000 generated | 3 | 25 s | 85 MB |
| 100,000 generated | 100 | 20 s | 280 MB |
| 1,000 rivals at once | 3 | 1 s | 15 MB |
| 5,000 rivals at once | 3 | 20 s | 70 MB |
| 5,000 generated, and 5,000 changes | 3 | 3 s | 30 MB |
| 50,000 generated, and 50,000 changes | 100 | 27 s | 310 MB |
| One, moved 3,000 times within the same hours | 2 | 3 s | 10 MB |
| One a day for a year, with a calendar that has stopped | 2 | 4 s | 15 MB |
| 20 rivals, behind one that's stuck for a year | 2 | 0.5 s | 15 MB |
| One that keeps trying for a year, with a calendar that has stopped | 2 | 5 s | 15 MB |

Nodes that are stuck wait longer as an outage goes on, so with the default delays, each tries fewer
than 2,000 times in a year for each attempt. The last row is slower because each of its attempts is
stuck too. A network that loses messages takes more tries.

## The protocol

1. **Vote.** A client proposes a booking to every replica of each calendar. Each answers by itself:
   no if the time is booked, try later if it's held for another attempt, and otherwise yes, which
   holds it. A change is proposed in the same way, and also needs its booking to be booked there,
   with no other change to it held or already in effect.
2. **Settle.** A fast quorum of matching votes, which is all of three replicas or four of five, is
   the calendar's final answer. Otherwise there's a *second round*. The client picks an answer from a
   majority's votes and has the replicas *settle* on it, and it's final once a majority confirms so.
3. **End.** The attempt commits if every calendar's final answer is yes, and aborts if any isn't.
   After a try later, the client makes a new attempt, unless its time is up. Replicas first *note*
   the outcome. They *apply* it, so that it takes effect, only when a majority has noted it. So no
   merge can miss why a time came free.
4. **Merge.** When a replica restarts, a leader merges a majority's records and starts a new view. It
   keeps settled answers, and votes that could have been a fast quorum. All others become try later.
5. **Take over.** A replica that sees no end to an attempt finishes it. It has the answers settled
   by a merge, and never judges votes, so it can't contradict a client that's only slow.
6. **Refuse.** A replica may have missed a change, so even a final no can be out of date. Each no
   comes with the part of the record that it rests on. A client refuses only if those show a booking
   in the way that a majority knows of no change to, or that the booking to be changed has ended, or
   that it's unknown to a majority in every calendar that an attempt at it involves. So a change
   waits for an attempt at its booking that has had a final yes. If one calendar hasn't heard of the
   booking, the client asks the rest while it waits. With no reason to refuse, it tells the replicas
   of the commits that they missed, and tries again.

## What's proved and what's only tested

The proofs are about the nodes' real code, and not a model of it. Some cover just one step of one
node. Those *for every run* cover all of the nodes together, at every point, with any number of
calendars and clients and up to 255 replicas each. They hold however messages are lost, repeated,
delayed or reordered, whenever timeouts go off, and however many nodes crash.

The proofs for every run assume that a message arrives only as it was sent, and that an attempt names
each calendar once. They also assume that no attempt is started twice, as it would be if a booking
were taken twice or a retry timer went off twice. That the simulator meets these assumptions is only
tested. No proof says anything of a step that panics.

### No nanny is booked twice
- **Proved for every run:** No nanny has two standing bookings that overlap. No booking commits
  twice, even once it has ended.
- **Proved for one step:** Two attempts *clash* if they want the same time, or make or change the
  same booking. A move's own booking isn't in its way, and nor is one that the replica has ended. A
  replica votes no exactly when it has booked a clashing attempt, or has neither booked nor held the
  booking to be changed. It votes yes exactly when it has no clashing attempt, held or booked, and
  has booked any booking that's to be changed.

### A booking or a change takes effect in every calendar or in none
- **Proved for every run:** An attempt that has committed anywhere has aborted nowhere. In each of
  its calendars, if a majority of the replicas have records, one of those has its yes. A move is one
  such attempt, over the calendars of both bookings. A change commits only once its booking has, and
  at most one change to a booking commits.
- **Proved for one step:** A client, or a replica that takes over, gets an attempt's outcome from the
  final answers or from a replica that has it, and never takes it back. It has a calendar apply the
  outcome only once a majority there has noted it.
- **Only tested:** In a quiet run, a calendar with a majority of its records lists just its standing
  bookings. A client makes no further attempt at a request that it has committed or refused.
- **Not promised:** A calendar that has lost half of its records or more may forget a booking or a
  change that the other calendars have.

### A final answer stays
- **Proved for every run:** A calendar never gives an attempt two different final answers, and every
  merge for a later view keeps a final answer.
- **Proved for one step:** A node takes an answer as final only with a fast quorum of votes or a
  majority of confirmations, all from one view. Between merges, a replica settles an answer or
  applies an outcome only if asked in its own view. A leader merges only records that were handed in
  for its view, from a majority of different replicas. A merge never makes up an attempt, a yes, a
  no or an outcome.

### A refusal is fair
- **Proved for every run:** A refusal's reason was true at some moment between the first reply to its
  attempt and the refusal. Either a standing booking had the time for one of its nannies, other than
  the one being moved, or the booking to be changed didn't stand.
- **Proved for every run:** If an attempt at a booking had a final yes from any of its calendars
  before a change was first answered, the change isn't refused as not standing until that attempt has
  aborted, or another change has ended the booking. A move counts as an attempt at its new booking.

### A limit is kept
- **Proved for every run:** The attempt after which a client gives up never commits, anywhere.
- **Proved for one step:** A timer tells a client when the time is up for a request that it has
  taken. Until then, it doesn't give the request up. From then on, it neither tries it again nor
  refuses it, unless it's handed the same request anew.
- **Only tested:** The timer goes off at the very millisecond. The client then does give up, at once
  if it's waiting to try again, or else when it learns that its attempt has aborted. Every earlier
  attempt at what it gives up has aborted too. Once its time is up, it learns an outcome from any
  replica in reach that has it. Limits that are all met change nothing that's printed.

### Requests get answered
None of this is proved, and nodes that never answered would meet all of the rules above.
- **Only tested:** A free or freed time is booked, every request ends once faults stop, and every
  replica that has heard of an attempt applies its outcome. A change to a booking that never began
  is refused in the end, and one that waits commits. The tests use random orders of messages, timers
  and crashes, changes of view that overlap, outages of up to a year, hand-written rare schedules,
  and a plain calendar to compare with.
- **Only tested:** An outage of ten minutes is recovered from with the usual waits. A longer one
  delays answers by no more than a twentieth of its length, and a year of one takes seconds to play.

### The report tells the truth
- **Checked on every run:** The audit checks the five rules that it prints, which are 1 to 5 in
  NOTES.md, without relying on the proofs. It also checks that nothing is both given up and
  committed, on its second line for a booking and its fifth for a change.
- **Proved:** Among the commits that it has recorded, the audit finds every loss and no others. A
  loss is where a calendar with no majority of its records lacks a standing booking, or lists one
  that has ended. It lists a booking if a record books or holds time for it, and none has applied a
  change to it. Recording the commits, counting a calendar's records and printing the losses are only
  tested.
- **Proved:** `search` exits with 1 exactly when it has marked a run as wrong. Spotting such runs and
  printing them are only tested.
- **Only tested:** The audit's lines and the exit code agree with the printed report, in random runs
  with any number of crashes. The rest of the audit and of the reports is only tested too, as are the
  other commands' exit codes.

### A scenario is played as written
- **Only tested:** A time is taken exactly as written or refused, which is compared with exact
  arithmetic. Only a `#` that begins a word starts a comment, and no other word is dropped. The
  simulator loses, repeats and delays messages and cancels timers as a scenario asks. The rest of
  reading and generating scenarios is only tested too.

## Finding your way in the code

The nodes' rules are in src/replica.stet and src/client.stet and what they import, and use no clock
or network. src/pace.stet says how long each node waits. src/simulator.stet supplies the clock and
the network, and src/audit.stet watches every run. src/rules.stet states the agency's rules, and
src/safety/ has their proof, none of which runs. The code calls a request a *plan*, and an attempt a
*proposal*. NOTES.md lists the rules that must always hold, and the finer points of behavior.

`stet prove` checks the proofs, and `stet test --scripts` runs the tests. To test a scenario, put
NAME.txt in test/fixtures/, with what a command should print in NAME.run, NAME.summary or NAME.trace.
