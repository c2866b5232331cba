import ./record { Entry }
import ./samples { booked, cancel_of, lunch, morning, morning_cancel, move_of, proposal }

// A no from a replica of the first calendar, which has applied some commits and holds others.
fn no_from(replica: Int, commits: [Proposal], holds: [Proposal] = []) -> Objection {
  var evidence = Entries()
  for known in commits {
    evidence[known] = Entry { answer: :yes, ending: :applied(:commit) }
  }

  for known in holds { evidence[known] = Entry { answer: :yes } }
  Objection { calendar: 0, replica, view: 0, evidence: Frozen.of(evidence) }
}

test "time is taken if one replica has it booked and a majority knows of no change" {
  first = no_from(0, [morning()])
  expect reason_to_refuse(3, lunch(), [first, no_from(1, [])]) == :time_taken
  expect reason_to_refuse(3, lunch(), [first, first]) is none
  expect reason_to_refuse(3, lunch(), [first, Objection { ..no_from(1, []), calendar: 1 }]) is none
  expect reason_to_refuse(3, lunch(), [no_from(0, [], [morning()]), no_from(1, [])]) is none
}

test "a change that's applied, or only held, puts a no in doubt" {
  second =
    each(no_from(1, [morning(), morning_cancel()]), no_from(1, [morning()], [morning_cancel()]))
  expect reason_to_refuse(3, lunch(), [no_from(0, [morning()]), second]) is none
}

test "a canceled booking doesn't hide one that stands" {
  commits = [morning(), morning_cancel(), proposal(3, 13, 15)]
  expect reason_to_refuse(3, lunch(), [no_from(0, [morning()]), no_from(1, commits)]) == :time_taken
}

test "a change is refused if its booking has ended, or a majority has never heard of it" {
  change = each(cancel_of(3, morning()), move_of(morning(), booked(3, 10, 13)))
  expect reason_to_refuse(3, change, [no_from(0, [morning_cancel()])]) == :not_standing
  expect reason_to_refuse(3, change, [no_from(0, []), no_from(1, [])]) == :not_standing
  expect reason_to_refuse(3, change, [no_from(0, []), no_from(1, [], [morning()])]) is none
  expect reason_to_refuse(3, change, [no_from(0, [morning()]), no_from(1, [morning()])]) is none
  expect reason_to_refuse(1, change, [no_from(0, [morning()], [morning_cancel()])]) is none
}

fn told_after(asked: Proposal, heard: [Objection]) -> List<(Int, Proposal)> {
  var out = Outbox()
  catch_up(asked.plan.value, heard, edit out)
  out.map(action => {
    :send(:replica(0, replica), :request(0, news, :apply(:commit))) =
      action else panic("only commits are passed on")
    (replica, news)
  })
}

test "a replica is told once of a change that it missed, or of the booking that's to be changed" {
  behind = no_from(0, [morning()])
  ahead = no_from(1, [morning(), morning_cancel()])
  expect told_after(lunch(), [behind, ahead, behind, ahead]) == [(0, morning_cancel())]
  expect told_after(morning_cancel(), [behind, no_from(1, [])]) == [(1, morning())]
  expect told_after(lunch(), [behind, no_from(1, [])]) == []
  expect told_after(lunch(), [behind, no_from(1, [morning()], [morning_cancel()])]) == []
}

test "a booking that never began is unknown in all of its calendars, and not just in one" {
  shared = proposal(0, 9, 12, [0, 1])
  first = [no_from(0, []), no_from(1, [])]
  second = [no_from(0, []), no_from(1, []), no_from(2, [], [shared])].map(objection => {
    Objection { ..objection, calendar: 1 }
  })

  expect reason_to_refuse(3, cancel_of(1, shared), first) is none
  expect reason_to_refuse(3, cancel_of(1, shared), first + second[1..]) is none
  expect reason_to_refuse(3, cancel_of(1, shared), first + second) == :not_standing
}

test "a move that never began is also unknown in the calendars that it would leave" {
  moved = move_of(proposal(0, 9, 12, [1]), booked(1, 9, 12))
  left = Objection { ..no_from(0, []), calendar: 1 }
  holding = Objection { ..no_from(0, [], [moved]), calendar: 1 }
  expect reason_to_refuse(1, cancel_of(2, moved), [no_from(0, [])]) is none
  expect reason_to_refuse(1, cancel_of(2, moved), [no_from(0, []), holding]) is none
  expect reason_to_refuse(1, cancel_of(2, moved), [no_from(0, []), left]) == :not_standing
}
