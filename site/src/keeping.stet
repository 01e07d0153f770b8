// Keeps each challenge's cliff in the browser from one visit to the next. A tab reads a cliff only as
// it opens it, so each goes on with its own.
import json
import widgets/toasts
import ./challenges { Challenge }
import ./layouts { Layout }
import ./waterfall { Waterfall }

const choice_key = "challenge"

// The open cliff as this tab found it or last changed it. Another tab may have kept a newer one since.
var settled = Layout.bare()

// The changes that the browser refused, so that they outlast a visit to another challenge.
var unkept = Map<Challenge, Text>()
var has_warned = false

// Free play's is from before there were challenges.
fn cliff_key(challenge: Challenge) -> Text {
  if challenge == :free_play { "cliff" } else { "cliff.{challenge.name}" }
}

pub fn recall_choice() -> Challenge {
  name = Storage.get(:local, choice_key) else return :free_play
  Challenge.from_name(name) else :free_play
}

// If the browser refuses, no work is lost, and the first change to the cliff will say so.
pub fn keep_choice(challenge: Challenge) {
  claim before Storage.set(_, key, _) { key == choice_key }

  _ = Storage.set(:local, choice_key, challenge.name)
}

// The cliff that a challenge opens with.
pub fn recall(challenge: Challenge) -> Layout {
  claim Storage.set never called
  claim @settled == result and challenge.allows(result)

  @settled = Layout.bare()
  kept = Storage.get(:local, cliff_key(challenge))
  text = @unkept.get(challenge) else kept else return @settled
  if from_text(text, challenge) is some(layout) {
    @settled = layout
  } else if challenge == :free_play {
    warn("The cliff that was kept couldn't be read.")
  } else {
    warn("The cliff that was kept for {challenge.title} couldn't be read.")
  }

  @settled
}

pub fn keep_if_changed(waterfall: Waterfall) {
  spec cliff = Layout(waterfall)
  claim if cliff == old @settled { Storage.set never called } else { Storage.set called }
  claim before Storage.set(_, key, saved) {
    key == cliff_key(waterfall.challenge)
      and saved is some(text) and from_text(text, waterfall.challenge) == cliff
  }
  claim @settled == cliff

  (challenge, layout) = (waterfall.challenge, Layout(waterfall))
  if layout == @settled { return }
  text = to_text(layout)
  if Storage.set(:local, cliff_key(challenge), text) {
    _ = @unkept.swap_remove(challenge)
  } else {
    @unkept[challenge] = text
    if not @has_warned { warn("The cliff isn't being kept in this browser.") }
    @has_warned = true
  }

  @settled = layout
}

// It stays until it's dismissed, since a tab may open in the background.
fn warn(message: Str) { toasts.show(message, kind: :warning, duration: 0s) }

fn to_text(layout: Layout) -> Text {
  claim every challenge: Challenge {
    if challenge.allows(layout) { from_text(result, challenge) == layout }
  }

  json.encode(layout)
}

// The reader refuses whatever breaks the rules of a Layout, a Depth or a Span.
fn from_text(text: Str, challenge: Challenge) -> Layout? {
  layout = try json.try_decode<Layout>(text)
  if challenge.allows(layout) { layout } else { none }
}
