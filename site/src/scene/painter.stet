// Draws the world from far to near. A Painter holds all that's kept on the GPU and nothing else, so
// if the GPU is lost, a new one carries on with the same world.
import browser
import gpu
import graphics { Blend, Extent, Frame, Grid, RenderPass }
import shading { Camera2d, Quad, Rgb, Rgba, Vec2, black, exp, transparent, vec2 }
import ../air
import ../camera
import ../lip
import ../traces { Trace }
import ../world { World }
import ./cliff { Cliff }
import ./desert
import ./gale
import ./mist { Haze }
import ./plants
import ./river { Brink }
import ./scrub
import ./shapes { over }
import ./slabs { Slab }
import ./spray { Streak }
import ./sprig { Sprig, growth_of }
import ./terraces
import ./wildlife

pub type Painter { cliff: Cliff, traces: Grid<Trace>, sprigs: gpu.Buffer<Sprig> }
  where traces.width == air.columns and traces.height == air.rows

pub fn Painter.new() -> Painter {
  Painter {
    cliff: Cliff(16),  // The first frame replaces this, once the window's size is known.
    traces: Grid.filled(air.columns, air.rows, Trace {}),
    sprigs: gpu.Buffer.of(plants.all_sprigs() + scrub.all_sprigs()),
  }
}

// `shows_air` charts the humidity in place of the mist, and reddens the drops that are about to
// break. `outlines_rock` shows where ledges can go.
pub fn Painter.draw(
  edit self,
  canvas: HTMLCanvasElement,
  world: World,
  shows_air: Bool,
  outlines_rock: Bool,
) {
  framed = camera.framing(F32(canvas.width) / F32(canvas.height))
  pixel_size = framed.size.x / F32(canvas.width)
  detail = cliff_detail(pixel_size)
  if detail > @cliff.width() { @cliff = Cliff(detail) }

  @traces.cells = gpu.Buffer.of(world.traces.cells)
  var frame = Frame(canvas)
  (haze, light) = (Haze(edit frame, @traces), world.light())
  scene = frame.render_to_texture(frame.width, frame.height, transparent, (edit pass) => {
    pass.camera = framed
    @draw_land(edit pass, world, haze)
    @draw_gardens(edit pass, world)
    if world.challenge().steady_wind() is not none {
      paint(edit pass, framed, :premultiplied, at => gale.color_at(at, light))
    }

    if shows_air {
      paint(edit pass, framed, :premultiplied, at => haze.chart(at))
    }

    draw_ledges(edit pass, world, haze)
    draw_river(edit pass, world)
    draw_drops(edit pass, world, pixel_size, shows_air)
    if not shows_air {
      paint(edit pass, mist.bounds, :premultiplied, at => haze.mist(at, light))
    }

    draw_wildlife(edit pass, world)
    if outlines_rock {
      paint(edit pass, cliff.bounds, :alpha, at => cliff.bearing_outline(at))
    }
  })

  frame.render_to_screen(
    black,
    (edit pass) => pass.fill(pixel => develop(scene.sample(pixel.uv).rgb(), pixel.uv)),
  )
}

// This goes up in large steps, so that the cliff isn't drawn again at each frame of a resize.
fn cliff_detail(pixel_size: F32) -> Extent {
  (cliff.bounds.size.x / pixel_size / 512).ceil().to_int_clamped(1, 6) * 512
}

fn Painter.draw_land(self, edit pass: RenderPass, world: World, haze: Haze) {
  (light, framed) = (world.light(), pass.camera)
  pass.fill(pixel => desert.backdrop(pixel.position_2d(), light))
  paint(edit pass, river.bounds, :alpha, at => river.plateau(at, light))
  paint(edit pass, cliff.bounds, :alpha, at => {
    dry = try @cliff.color_at(at, light)
    over(haze.wet_rock(at, light), dry).rgb().with_alpha(dry.a)
  })

  sand = Camera2d { top_left: vec2(framed.top_left.x, desert.sand_level - 1), size: framed.size }
  paint(edit pass, sand, :alpha, at => desert.dunes(at, light))
}

fn Painter.draw_gardens(self, edit pass: RenderPass, world: World) {
  (light, growth) = (world.light(), growth_of(world.gardens))
  walls = gpu.Buffer.of(terraces.all(world.gardens))
  pass.draw_quads(
    walls,
    :premultiplied,
    terrace => terrace.quad(),
    (pixel, terrace) => terrace.meadow(pixel.position_2d(), light),
  )
  pass.draw_quads(
    walls,
    :premultiplied,
    terrace => terrace.quad(),
    (pixel, terrace) => terrace.color_at(pixel.position_2d(), light),
  )
  pass.draw_quads(
    @sprigs,
    :alpha,
    sprig => sprig.quad(growth[sprig.garden], light.time),
    (pixel, sprig) => sprig.color_at(pixel, growth[sprig.garden], light),
  )
}

fn draw_ledges(edit pass: RenderPass, world: World, haze: Haze) {
  (light, ledges) = (world.light(), world.waterfall.ledges)
  pointed_at = world.hand.target(world.waterfall).ledge_index()
  slabs = gpu.Buffer.of(List.filled_by(ledges.size, k => Slab(ledges[k], pointed_at == k)))
  pass.draw_quads(
    slabs,
    :premultiplied,
    slab => slab.quad(),
    (pixel, slab) => slab.color_at(pixel.position_2d(), haze, light),
  )
}

fn draw_river(edit pass: RenderPass, world: World) {
  (light, brink) = (world.light(), Brink(world.waterfall.lip, world.challenge().flow()))
  paint(edit pass, river.bounds, :alpha, at => brink.color_at(at, light))
  if world.challenge().has_hard_lip() {
    paint(edit pass, river.bounds, :alpha, at => river.hard_lip(at, light))
  } else if world.hand.target(world.waterfall) is :lip_slot(slot) {
    x = camera.meters(lip.middle_of(slot))
    paint(edit pass, river.bounds, :alpha, at => river.chisel_mark(at, x))
  }
}

fn draw_drops(edit pass: RenderPass, world: World, pixel_size: F32, shows_strain: Bool) {
  light = world.light()
  streaks = gpu.Buffer.of(world.waterfall.drops.map(drop => Streak(drop, shows_strain)))
  for k in 0..spray.beads_per_drop {
    number = F32(k)
    pass.draw_quads(
      streaks,
      :alpha,
      streak => streak.bead(number).quad(pixel_size),
      (pixel, streak) => streak.bead(number).color_at(pixel, pixel_size, light),
    )
  }
}

fn draw_wildlife(edit pass: RenderPass, world: World) {
  light = world.light()
  pass.draw_quads(
    gpu.Buffer.of(wildlife.creatures(world.gardens, light)),
    :premultiplied,
    creature => creature.quad(light.time),
    (pixel, creature) => creature.color_at(pixel, light),
  )
}

// Colors one rectangle of the world.
inline fn paint(
  edit pass: RenderPass,
  bounds: Camera2d,
  blend: Blend,
  color: pure fn(Vec2) -> Rgba?,
) {
  area = gpu.Buffer.of([Quad.rectangle(bounds.top_left + bounds.size / 2, bounds.size, 0)])
  pass.draw_quads(area, blend, quad => quad, (pixel, _) => color(pixel.position_2d()))
}

// Darkens the corners, and lets bright colors fade gently to white.
fn develop(color: Rgb, uv: Vec2) -> Rgb {
  exposed = color * (1.65 - (uv - 0.5).length_squared() * 0.8)
  exposed.map(amount => (1 - exp(-max(amount, 0))).pow(1.15))
}
