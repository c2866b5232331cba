// What a coordinator has heard from one calendar's replicas about one proposal.
import ./booking { Answer }
import ./quorum { GroupSize, fast_quorum, majority }
import ./record { Entry }

// Replies only count together if they come from the same view. Between views there's a merge, which
// may have dropped what a few replicas said before it.
pub type Tally {
  pub readonly replicas: GroupSize,
  pub readonly view: Int = 0,
  pub readonly replies: List<Entry?>,  // Each replica's latest entry.
}
  claim @replies.size == @replicas

pub fn Tally.new(replicas: GroupSize) -> Tally {
  Tally { replicas, replies: List.filled(replicas, none) }
}

pub fn Tally.add(edit self, replica: Int, view: Int, entry: Entry) {
  require 0 <= replica < @replicas
  claim @view == max(old @view, view)
  claim if view < old @view { @replies == old @replies }
  claim every other in 0..@replicas {
    if other != replica {
      @replies[other] == if view > old @view { none } else { (old @replies)[other] }
    }
  }

  claim if view > old @view { @replies[replica] == entry }
  claim @replies[replica] == entry or @replies[replica] == (old @replies)[replica]

  if view < @view { return }
  if view > @view { self = Tally { ..Tally.new(@replicas), view } }
  if @replies[replica] is some(known) and is_older(entry, known) { return }
  @replies[replica] = entry
}

// A replica's replies can overtake each other. Within a view, its entry only moves forward.
fn is_older(entry: Entry, other: Entry) -> Bool {
  (other.is_settled and not entry.is_settled)
    or (other.ending is not :open and entry.ending is :open)
}

pub fn Tally.heard(self) -> Int { @replies.count(reply => reply is not none) }

pub fn Tally.votes_for(self, answer: Answer) -> Int {
  @replies.count(reply => reply is some(entry) and entry.answer == answer)
}

pub fn Tally.confirmations_of(self, answer: Answer) -> Int {
  @replies.count(reply => reply is some(entry) and entry.is_settled and entry.answer == answer)
}

pub fn Tally.votes(self) -> List<Answer?> { @replies.map(reply => reply?.answer) }

// Whether a majority knows the outcome, so that no merge can lose it.
pub fn Tally.is_outcome_safe(self) -> Bool {
  claim result == (@outcomes_known() >= majority(@replicas))

  @replies.count(reply => reply is some(entry) and entry.ending is not :open) >= majority(@replicas)
}

pub spec fn Tally.outcomes_known(self) -> Int {
  @replies.count(reply => reply is some(entry) and entry.ending.outcome() is not none)
}

// The answer that any replica has settled on. A view has only one, from its merge or the client.
pub fn Tally.settled_answer(self) -> Answer? {
  claim (result is none) == @has_only_votes()
  claim if result is some(answer) { @confirmations_of(answer) > 0 }

  Answer.all.first_where(answer => @confirmations_of(answer) > 0)
}

// The answer that a fast quorum gave, which is final with no second round.
pub fn Tally.fast_answer(self) -> Answer? {
  claim every answer: Answer {
    (result == answer) == (@votes_for(answer) >= fast_quorum(@replicas))
  }

  Answer.all.first_where(answer => @votes_for(answer) >= fast_quorum(@replicas))
}

// The answer that a majority has settled on, which is final too.
pub fn Tally.confirmed_answer(self) -> Answer? {
  claim every answer: Answer {
    (result == answer) == (@confirmations_of(answer) >= majority(@replicas))
  }

  Answer.all.first_where(answer => @confirmations_of(answer) >= majority(@replicas))
}

// What to put to a second round, once a majority has voted.
pub fn Tally.choice(self) -> Answer? {
  claim (result is none) == (@heard() < majority(@replicas))
  claim if result == :yes { @votes_for(:yes) >= majority(@replicas) }
  claim if result == :no { @votes_for(:no) > 0 }

  if @heard() < majority(@replicas) { return none }
  if @votes_for(:no) > 0 { return :no }  // One replica that knows of a commit is enough.
  if @votes_for(:yes) >= majority(@replicas) { :yes } else { :later }
}

pub spec fn Tally.has_only_votes(self) -> Bool {
  every reply in @replies { reply is not some(entry) or not entry.is_settled }
}

// Whether a client may put an answer forward. A yes needs a majority's votes, and a no needs one.
pub spec fn Tally.supports(self, answer: Answer) -> Bool {
  @has_only_votes() and match answer {
    :yes => @votes_for(:yes) >= majority(@replicas)
    :no => @votes_for(:no) > 0
    :later => @heard() > 0
  }
}
