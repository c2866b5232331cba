// How many of a calendar's replicas it takes. With 2f + 1 replicas these are TAPIR's numbers, and
// the claims give the reason for each.

pub type GroupSize = Int where 1 <= it <= 255

// Enough replicas to confirm a second round, to note an outcome or to merge.
pub fn majority(replicas: GroupSize) -> Int {
  // Any two majorities share a replica.
  claim 2 * result > replicas and result <= replicas

  replicas / 2 + 1
}

// Enough matching votes to be final with no second round.
pub fn fast_quorum(replicas: GroupSize) -> Int {
  // Within any majority, most replicas belong to the fast quorum.
  claim 2 * result + majority(replicas) > 2 * replicas
  claim majority(replicas) <= result <= replicas

  replicas - (majority(replicas) - 1) / 2
}

// The fewest members of a fast quorum that a majority can include. If a merge sees this many
// matching votes, a client may have been told that they were final.
pub fn witnesses(replicas: GroupSize) -> Int {
  claim 2 * result > majority(replicas)

  fast_quorum(replicas) + majority(replicas) - replicas
}

test "2f + 1 replicas have TAPIR's quorums" {
  f = each(0..=127)
  expect majority(2 * f + 1) == f + 1
  expect fast_quorum(2 * f + 1) == (3 * f).ceil_div(2) + 1
  expect witnesses(2 * f + 1) == f.ceil_div(2) + 1
}
