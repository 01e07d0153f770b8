// Keeps the cliff in the browser from one visit to the next. A tab reads it only as it opens, so
// each goes on with its own.
import json
import widgets/toasts
import ./layouts { Layout }

const key = "cliff"

// The cliff as this tab found it or last changed it. Another tab may have kept a newer one since.
var settled = Layout.bare()
var has_warned = false

// The cliff that the page opens with.
pub fn recall() -> Layout {
  claim Storage.set never called
  claim @settled == result

  if Storage.get(:local, key) is some(text) {
    if from_text(text) is some(layout) {
      @settled = layout
    } else {
      warn("The cliff that was kept couldn't be read.")
    }
  }

  @settled
}

pub fn keep_if_changed(layout: Layout) {
  claim if layout == old @settled { Storage.set never called } else { Storage.set called }
  claim before Storage.set(_, _, saved) { saved is some(text) and from_text(text) == layout }
  claim @settled == layout

  if layout == @settled { return }
  if not Storage.set(:local, key, to_text(layout)) and not @has_warned {
    @has_warned = true
    warn("The cliff isn't being kept in this browser.")
  }

  @settled = layout
}

// It stays until it's dismissed, since a tab may open in the background.
fn warn(message: Str) { toasts.show(message, kind: :warning, duration: 0s) }

fn to_text(layout: Layout) -> Text {
  claim from_text(result) == layout

  json.encode(layout)
}

// The reader refuses whatever breaks the rules of a Layout, a Depth or a Span.
fn from_text(text: Str) -> Layout? { json.try_decode<Layout>(text) }
