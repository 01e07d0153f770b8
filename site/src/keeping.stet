// Keeps each challenge's cliff and its best in the browser, from one visit to the next. A tab reads
// a cliff only as it opens it, so each goes on with its own.
import json
import widgets/toasts
import ./bests { Bests, beats }
import ./challenges { Challenge }
import ./layouts { Layout }
import ./waterfall { Waterfall }
import ./world { Win }

const choice_key = "challenge"

// The open cliff as this tab found it or last changed it. Another tab may have kept a newer one
// since.
var last_seen = Layout.bare()

// The changes that the browser refused, so that they outlast a visit to another challenge.
var unkept = Map<Challenge, Text>()
var has_been_refused = false
var warnings = Set<Text>()

pub var records = Bests()

// Free play's is from before there were challenges.
fn cliff_key(challenge: Challenge) -> Text {
  if challenge == :free_play { "cliff" } else { "cliff.{challenge.name}" }
}

fn best_key(challenge: Challenge) -> Text { "best.{challenge.name}" }

// No two things are kept under one key, so writing one can't change another.
pub proof fn keys_are_apart(one: Challenge, other: Challenge) {
  claim one == other or (cliff_key(one) != cliff_key(other) and best_key(one) != best_key(other))
  claim cliff_key(one) != best_key(other)
    and cliff_key(one) != choice_key
    and best_key(one) != choice_key
}

pub fn recall_choice() -> Challenge {
  name = Storage.get(:local, choice_key) else return :free_play
  Challenge.from_name(name) else :free_play
}

// If the browser refuses, no work is lost, and the first change to the cliff will say so.
pub fn keep_choice(challenge: Challenge) {
  claim before Storage.set(_, key, _) { key == choice_key }

  _ = Storage.set(:local, choice_key, challenge.name)
}

// The cliff that a challenge opens with.
pub fn recall(challenge: Challenge) -> Layout {
  claim Storage.set never called
  claim @last_seen == result and challenge.allows(result)

  kept = Storage.get(:local, cliff_key(challenge))
  var layout = Layout.bare()
  if (@unkept.get(challenge) else kept) is some(text) {
    if from_text(text, challenge) is some(found) {
      layout = found
    } else if challenge == :free_play {
      warn("The cliff that was kept couldn't be read.")
    } else {
      warn("The cliff that was kept for {challenge.title} couldn't be read.")
    }
  }

  @last_seen = layout
  layout
}

pub fn keep_if_changed(waterfall: Waterfall) {
  spec cliff = Layout(waterfall)
  claim if cliff == old @last_seen { Storage.set never called } else { Storage.set called }
  claim before Storage.set(_, key, saved) {
    key == cliff_key(waterfall.challenge)
      and saved is some(text)
      and from_text(text, waterfall.challenge) == cliff
  }

  claim @last_seen == cliff
  claim every other: Challenge {
    other == waterfall.challenge or @unkept.get(other) == (old @unkept).get(other)
  }

  (challenge, layout) = (waterfall.challenge, Layout(waterfall))
  if layout == @last_seen { return }
  text = to_text(layout)
  var refused = copy @unkept
  if Storage.set(:local, cliff_key(challenge), text) {
    _ = refused.swap_remove(challenge)
  } else {
    refused[challenge] = text
    warn_of_refusal("The cliff isn't being kept in this browser.")
  }

  (@last_seen, @unkept) = (layout, refused)
}

task follow_bests {
  loop {
    take_up_bests()

    // Another tab has written something.
    await Window.wait_for(["storage"])
  }
}

fn take_up_bests() {
  for challenge in Challenge.all {
    if challenge != :free_play and recall_best(challenge) is some(cliff) {
      _ = @records.offer(challenge, cliff)
    }
  }
}

// The best that's in the browser now.
fn recall_best(challenge: Challenge) -> Layout? {
  text = try Storage.get(:local, best_key(challenge))
  if from_text(text, challenge) is some(cliff) { return cliff }
  warn("The best that was kept for {challenge.title} couldn't be read.")
  none
}

// Returns whether it's a new best. This reads the kept one again, since a tab that has been asleep
// may not have heard of it.
pub fn keep_if_best(win: Win) -> Bool {
  // It writes only this challenge's best: the win, or else the one that this tab already had.
  claim before Storage.set(_, key, saved) {
    key == best_key(win.challenge)
      and saved is some(text)
      and (json.spells(text, win.cliff)
        or ((old @records).of(win.challenge) is some(own) and json.spells(text, own)))
  }

  // What it replaces has more ledges, or can't be read.
  claim before Storage.set(area, key, saved) {
    last Storage.get(area, key) returned found and is_no_loss(found, saved, win.challenge)
  }

  claim if result {
    Storage.set called and @records.of(win.challenge) == win.cliff
  }

  claim @records.of(win.challenge) is some(best) and best.spans.size <= win.cliff.spans.size
  claim if (old @records).of(win.challenge) is some(own) {
    @records.of(win.challenge) is some(best) and (best == own or best.spans.size < own.spans.size)
  }

  claim every other: Challenge {
    other == win.challenge or @records.of(other) == (old @records).of(other)
  }

  var known = copy @records
  kept = recall_best(win.challenge)
  if kept is some(cliff) { _ = known.offer(win.challenge, cliff) }
  is_new = known.offer(win.challenge, win.cliff)

  // This may be an earlier win that the browser refused.
  best = known.of(win.challenge) else panic("a win leaves a best")
  if beats(best, kept) and not Storage.set(:local, best_key(win.challenge), to_text(best)) {
    warn_of_refusal("Your best isn't being kept in this browser.")
  }

  @records = known
  is_new
}

spec fn is_no_loss(found: Str?, saved: Str?, challenge: Challenge) -> Bool {
  if found is some(earlier) and from_text(earlier, challenge) is some(best) {
    saved is some(text) and any cliff: Layout {
      json.spells(text, cliff) and cliff.spans.size < best.spans.size
    }
  }
}

fn warn_of_refusal(message: Str) {
  if not @has_been_refused { warn(message) }
  @has_been_refused = true
}

// Each is given once in a visit. It stays until it's dismissed, since a tab may open in the
// background.
fn warn(message: Str) {
  if @warnings.add(message) { toasts.show(message, kind: :warning, duration: 0s) }
}

fn to_text(layout: Layout) -> Text {
  claim json.spells(result, layout)
  claim every challenge: Challenge {
    if challenge.allows(layout) { from_text(result, challenge) == layout }
  }

  json.encode(layout)
}

// The reader refuses whatever breaks the rules of a Layout, a Depth or a Span.
fn from_text(text: Str, challenge: Challenge) -> Layout? {
  layout = try json.try_decode<Layout>(text)
  if challenge.allows(layout) { layout } else { none }
}
