// The cliffs that Undo can bring back. Free play and each challenge have their own.
import ./challenges { Challenge }
import ./layouts { Layout }

// The cliff as it was before each change, from the oldest, and the one that they've led to.
data Changes { past: List<Layout>, outcome: Layout }

pub type History { changes: Map<Challenge, Changes> = Map() }
  claim every challenge, changes in @changes {
    every cliff in changes.past { challenge.allows(cliff) }
  }

pub fn History.new() -> History { History {} }

// The cliff as it was before each change, from the oldest.
pub spec fn History.of(self, challenge: Challenge) -> [Layout] {
  if @changes.get(challenge) is some(changes) { changes.past } else { [] }
}

pub fn History.has_any(self, challenge: Challenge) -> Bool {
  @changes.get(challenge) is some(changes) and not changes.past.is_empty()
}

// Whether the challenge's changes, if it has any, were made to this cliff.
pub fn History.leads_to(self, challenge: Challenge, cliff: Layout) -> Bool {
  changes = @changes.get(challenge) else return true
  changes.past.is_empty() or changes.outcome == cliff
}

// Every other challenge has the same changes, and they lead to the same cliff.
pub spec fn History.differs_only_in(self, challenge: Challenge, earlier: History) -> Bool {
  every other: Challenge {
    other == challenge or @changes.get(other) == earlier.changes.get(other)
  }
}

// What leaves the cliff as it was isn't a change.
pub fn History.record(edit self, challenge: Challenge, take before: Layout, after: Layout) {
  proved require challenge.allows(before) and @leads_to(challenge, before)

  if after == before { return }
  edit changes = @changes.get_or_insert(challenge, Changes { past: [], outcome: after })
  changes.past.push(before)
  changes.outcome = after
}

// Returns the cliff from before the last change, and forgets that change.
pub fn History.go_back(edit self, challenge: Challenge) -> Layout? {
  edit changes = @changes.get(challenge) else return none
  changes.outcome = try changes.past.pop()
  changes.outcome
}

pub fn History.forget(edit self, challenge: Challenge) { _ = @changes.swap_remove(challenge) }
