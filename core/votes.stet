// The rule by which copies settle a value. Typists are counted and not rows, so neither a doubled
// row nor a second copy by the same person adds any weight.

// One row's say about one value. Typists are numbered from 0, and equal numbers are equal values.
pub data Vote { typist: Int, value: Int }

pub data Quorum { typists: Size, required: Int }

// Returns the value that the votes settle, or none if the referee has to decide.
pub fn Quorum.winner(self, votes: [Vote]) -> Int? {
  claim if result is some(value) { @settles(votes, value) }
  claim every vote in votes {
    if @settles(votes, vote.value) { result == vote.value }
  }

  // Enough different people typed it, and it never wins a tie or against a larger number.
  claim if result is some(value) {
    @typed_by(votes, value) >= @required and every vote in votes {
      vote.value == value or @typed_by(votes, vote.value) < @typed_by(votes, value)
    }
  }

  leader = try votes.first_where(vote => @count_backers(votes, vote.value) >= @required)
  has_rival = votes.any(vote => {
    vote.value != leader.value and @count_typists(votes, vote.value) >= @required
  })

  if has_rival { none } else { leader.value }
}

// Counts the typists who typed this value.
pub fn Quorum.count_typists(self, votes: [Vote], value: Int) -> Int {
  claim result == @typed_by(votes, value)

  var count = 0
  for typist in 0..@typists {
    if votes.any(vote => vote.typist == typist and vote.value == value) { count += 1 }
  }

  count
}

// Counts the typists who typed this value and no other.
fn Quorum.count_backers(self, votes: [Vote], value: Int) -> Int {
  claim result == @backed_by(votes, value)

  var count = 0
  for typist in 0..@typists {
    has_typed = votes.any(vote => vote.typist == typist and vote.value == value)
    if has_typed and votes.all(vote => vote.typist != typist or vote.value == value) { count += 1 }
  }

  count
}

// The winner depends only on which votes were cast, and not on their order or on repeats.
pub proof fn order_and_repeats_never_decide(quorum: Quorum, votes: [Vote], others: [Vote]) {
  require every vote in votes { others.has(vote) }, every vote in others { votes.has(vote) }

  claim quorum.winner(votes) == quorum.winner(others)

  prove every vote in votes {
    quorum.typed_by(votes, vote.value) == quorum.typed_by(others, vote.value)
      and quorum.backed_by(votes, vote.value) == quorum.backed_by(others, vote.value)
  } by {
    same_counts(quorum, votes, others, vote.value)
  }
}

proof fn same_counts(quorum: Quorum, votes: [Vote], others: [Vote], value: Int) {
  require every vote in votes { others.has(vote) }, every vote in others { votes.has(vote) }

  claim quorum.typed_by(votes, value) == quorum.typed_by(others, value)
  claim quorum.backed_by(votes, value) == quorum.backed_by(others, value)

  prove every typist: Int {
    has_typed(votes, typist, value) == has_typed(others, typist, value)
  }

  prove every typist: Int { backs(votes, typist, value) == backs(others, typist, value) }
}

// Enough typists typed the value without contradicting themselves, and no other value has enough.
pub spec fn Quorum.settles(self, votes: [Vote], value: Int) -> Bool {
  (any vote in votes { vote.value == value })
    and @backed_by(votes, value) >= @required
    and every vote in votes {
      vote.value == value or @typed_by(votes, vote.value) < @required
    }
}

pub spec fn Quorum.typed_by(self, votes: [Vote], value: Int) -> Int {
  range_list(0, @typists).count(typist => has_typed(votes, typist, value))
}

pub spec fn Quorum.backed_by(self, votes: [Vote], value: Int) -> Int {
  range_list(0, @typists).count(typist => backs(votes, typist, value))
}

spec fn has_typed(votes: [Vote], typist: Int, value: Int) -> Bool {
  any vote in votes { vote.typist == typist and vote.value == value }
}

spec fn backs(votes: [Vote], typist: Int, value: Int) -> Bool {
  has_typed(votes, typist, value) and every vote in votes {
    if vote.typist == typist { vote.value == value }
  }
}
