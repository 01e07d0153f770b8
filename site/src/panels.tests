import test_tabs { BoundingBox, BrowserTab, css, wait }
import ./app { open_undrawn, pixel_of }
import ./ground { Garden }
import ./lip
import ./span { Point }
import ./world { World }

with test_tabs

type WindowSize = (Int, Int)

// Where the rectangle between two corners is in the window.
fn box_between(window: WindowSize, a: Point, b: Point) -> BoundingBox {
  from = pixel_of(window, F64(min(a.x, b.x)) / 1000.0, F64(min(a.y, b.y)) / 1000.0)
  to = pixel_of(window, F64(max(a.x, b.x)) / 1000.0, F64(max(a.y, b.y)) / 1000.0)
  BoundingBox { x: from.0, y: from.1, width: to.0 - from.0, height: to.1 - from.1 }
}

fn is_inside(inner: BoundingBox, outer: BoundingBox) -> Bool {
  outer.x <= inner.x
    and inner.x + inner.width <= outer.x + outer.width
    and outer.y <= inner.y
    and inner.y + inner.height <= outer.y + outer.height
}

fn whole(window: WindowSize) -> BoundingBox {
  BoundingBox { x: 0.0, y: 0.0, width: F64(window.0), height: F64(window.1) }
}

// The trees are up to 15 m tall, and overhang their terraces by up to 3 m.
fn gardens_in(window: WindowSize) -> List<BoundingBox> {
  Garden.all.map(
    garden => box_between(
      window,
      Point { x: garden.x - 9500, y: garden.soil_level - 15_000 },
      Point { x: garden.x + 9500, y: 88_500 },
    )
  )
}

fn expect_clear_of(tab: BrowserTab, window: WindowSize, panel: Str, things: [BoundingBox]) {
  box = tab.bounding_box(panel)
  expect is_inside(box, whole(window))
  expect things.filter(thing => thing.overlaps(box)) == []
}

test "on a small phone on its side, all of the example can be seen" {
  set_time_limit(20m)
  var twin = World(1)
  twin.apply(:build_cascade)
  tab = open_undrawn()
  wait(200ms)
  tab.click("Example")
  wait(300ms)
  for window in [(568, 320), (640, 280), (667, 331)] {
    tab.resize(window.0, window.1)
    notches = [-15_000, 16_500].map(x => {
      box_between(window, Point { x: x - 2250, y: 17_000 }, Point { x: x + 2250, y: 19_400 })
    })

    ledges = twin.waterfall.ledges.map(it => box_between(window, it.span.left, it.span.right))
    signposts = tab.bounding_boxes(css(".signposts li"))
    expect signposts.size == 7 and signposts.all(signpost => is_inside(signpost, whole(window)))
    for is_air_on in [true, false] {
      tab.click("Air")
      expect tab.attribute("Air", "aria-pressed") == "{is_air_on}"
      for panel in [css(".journal"), css(".toolbar")] {
        expect_clear_of(tab, window, panel, notches + ledges + signposts + gardens_in(window))
      }

      expect is_inside(tab.bounding_box(css("span", text: "4 ledges left")), whole(window))
    }
  }
}
