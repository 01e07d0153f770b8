// The cliffs that Undo can bring back. Free play and each challenge have their own.
import ./challenges { Challenge }
import ./layouts { Layout }

// `outcomes` has the cliff that each challenge's changes have led to.
pub type History {
  pasts: Map<Challenge, List<Layout>> = Map(),
  outcomes: Map<Challenge, Layout> = Map(),
}
  claim every challenge, past in @pasts {
    every cliff in past { challenge.allows(cliff) }
  }

pub fn History.new() -> History { History {} }

// The cliff as it was before each change, from the oldest.
pub spec fn History.of(self, challenge: Challenge) -> [Layout] { @pasts.get(challenge) else [] }

pub fn History.has_any(self, challenge: Challenge) -> Bool {
  @pasts.get(challenge) is some(past) and not past.is_empty()
}

// Whether the challenge's changes, if it has any, were made to this cliff.
pub fn History.leads_to(self, challenge: Challenge, cliff: Layout) -> Bool {
  not @has_any(challenge) or @outcomes.get(challenge) == cliff
}

// Every other challenge has the same changes, and they lead to the same cliff.
pub spec fn History.differs_only_in(self, challenge: Challenge, earlier: History) -> Bool {
  every other: Challenge {
    other == challenge
      or (@of(other) == earlier.of(other) and @outcomes.get(other) == earlier.outcomes.get(other))
  }
}

pub fn History.push(edit self, challenge: Challenge, take before: Layout, take after: Layout) {
  proved require challenge.allows(before) and @leads_to(challenge, before)

  @pasts.get_or_insert(challenge, []).push(before)
  @outcomes[challenge] = after
}

pub fn History.pop(edit self, challenge: Challenge) -> Layout? {
  cliff = try (if edit @pasts.get(challenge) is some(past) { past.pop() } else { none })
  @outcomes[challenge] = cliff
  cliff
}

pub fn History.forget(edit self, challenge: Challenge) { @pasts[challenge] = [] }
