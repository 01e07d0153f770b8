// The cliffs that Undo can bring back. Free play and each challenge have their own.
import ./challenges { Challenge }
import ./layouts { Layout }

pub type History { pasts: Map<Challenge, List<Layout>> = Map() }
  claim every challenge, past in @pasts {
    every cliff in past { challenge.allows(cliff) }
  }

pub fn History.new() -> History { History {} }

// The cliff as it was before each change, from the oldest.
pub spec fn History.of(self, challenge: Challenge) -> [Layout] { @pasts.get(challenge) else [] }

pub fn History.has_any(self, challenge: Challenge) -> Bool {
  @pasts.get(challenge) is some(past) and not past.is_empty()
}

pub fn History.push(edit self, challenge: Challenge, take cliff: Layout) {
  proved require challenge.allows(cliff)

  @pasts.get_or_insert(challenge, []).push(cliff)
}

pub fn History.pop(edit self, challenge: Challenge) -> Layout? {
  if edit @pasts.get(challenge) is some(past) { past.pop() } else { none }
}
