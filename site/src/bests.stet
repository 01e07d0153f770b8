// Each challenge's winning cliff with the fewest ledges.
import ./challenges { Challenge }
import ./layouts { Layout }

pub type Bests { cliffs: Map<Challenge, Layout> = Map() }
  claim every challenge, cliff in @cliffs { challenge.allows(cliff) }
  // A best is never lost, and gives way only to one with fewer ledges.
  claim every method {
    every challenge, earlier in old @cliffs {
      @cliffs.get(challenge) is some(now)
        and (now == earlier or now.spans.size < earlier.spans.size)
    }
  }

pub fn Bests.new() -> Bests { Bests {} }

pub fn Bests.of(self, challenge: Challenge) -> Layout? { @cliffs.get(challenge) }

// A tie leaves the earlier one.
pub fn beats(cliff: Layout, earlier: Layout?) -> Bool {
  if earlier is some(best) { cliff.spans.size < best.spans.size } else { true }
}

// Returns whether the cliff is now the best.
pub fn Bests.offer(edit self, challenge: Challenge, cliff: Layout) -> Bool {
  proved require challenge.allows(cliff)
  spec earlier = (old self).of(challenge)
  claim result
    == (earlier is none or (earlier is some(best) and cliff.spans.size < best.spans.size))
  claim @of(challenge) == if result { some(cliff) } else { earlier }
  claim every other: Challenge { other == challenge or @of(other) == (old self).of(other) }

  if not beats(cliff, @of(challenge)) { return false }
  @cliffs[challenge] = cliff
  true
}
