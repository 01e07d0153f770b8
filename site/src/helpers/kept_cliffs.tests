// Reads the cliffs that the browser keeps, and writes text for it to find. Places are in meters.
import json
import test_tabs { BrowserTab }
import ../layouts { Layout }
import ../span { Span }
import ./places { Place, at_meters }

// It's Free play's, unless another key is given.
pub fn kept_in(tab: BrowserTab, under: Str = "cliff") -> Layout {
  text = tab.stored(:local, under) else panic("nothing is kept")
  json.try_decode<Layout>(text) else panic("it can't be read")
}

// A pointer's place is rounded, so each end may be a millimeter off.
pub fn lies_at(span: Span, left: Place, right: Place) -> Bool {
  span.left.distance_squared(at_meters(left.0, left.1)) <= 2
    and span.right.distance_squared(at_meters(right.0, right.1)) <= 2
}

pub fn ledge_text(left_x: Int, left_y: Int, right_x: Int, right_y: Int) -> Text {
  json.fill(
    `{"left":{"x":?,"y":?},"right":{"x":?,"y":?}}`,
    left_x * 1000,
    left_y * 1000,
    right_x * 1000,
    right_y * 1000,
  )
}

// `depth` is that of the last slot.
pub fn cliff_text(depth: Int, ledges: [Text]) -> Text {
  "\{\"depths\":[{"0,".repeat(28)}{depth}],\"spans\":[{ledges.join(",")}]}"
}

// That many ledges, all in one place.
pub fn ledge_texts(count: Int) -> List<Text> { List.filled(count, ledge_text(-8, 40, 8, 40)) }
