// The counting arguments behind the merge.
part of merge

spec fn is_merged(replicas: GroupSize, offers: [Offer], proposal: Proposal, entry: Entry) -> Bool {
  entry == merged_entry(replicas, offers, proposal)
}

// If two clashing proposals both had enough witnesses, one replica would have voted for both, which
// a Record rules out.
proof fn only_settled_holds_clash(
  replicas: GroupSize,
  offers: [Offer],
  first: Proposal,
  a: Entry,
  second: Proposal,
  b: Entry,
) {
  require offers.size <= majority(replicas)
  require is_merged(replicas, offers, first, a), is_merged(replicas, offers, second, b)
  claim if first.clashes_with(second) and a.is_held() and b.is_held() {
    is_settled_yes(offers, first) and is_settled_yes(offers, second)
  }

  counts_overlap(offers, offer => offer.gave(first, :yes), offer => offer.gave(second, :yes))
}

// A fast quorum's answer has enough witnesses in a merge of its view, whichever majority is heard.
pub proof fn fast_quorum_is_witnessed(
  replicas: GroupSize,
  group: [Offer],
  heard: Set<Int>,
  view: Int,
  proposal: Proposal,
  answer: Answer,
) {
  spec offers = group.filter(offer => heard.has(offer.replica))

  require group.size == replicas, offers.size == majority(replicas)
  require every offer in offers { offer.view <= view }
  require group.count(offer => offer.view == view and offer.gave(proposal, answer))
    >= fast_quorum(replicas)

  claim in_latest_view(offers).count(offer => offer.gave(proposal, answer)) >= witnesses(replicas)
}
