// Draws the world from far to near. A Painter holds all that's kept on the GPU and nothing else, so
// if the GPU is lost, a new one carries on with the same world.
import browser
import graphics { Extent, Frame, RenderPass }
import shading { Camera2d, Rgb, Vec2, black, exp, transparent, vec2 }
import ../camera
import ../world { World }
import ./cliff { Cliff }
import ./desert
import ./shapes { area }

pub type Painter { cliff: Cliff }

pub fn Painter.new() -> Painter { Painter { cliff: Cliff(1) } }

pub fn Painter.draw(edit self, canvas: HTMLCanvasElement, world: World) {
  framed = camera.framing(F32(canvas.width) / F32(canvas.height))
  detail = cliff_detail(F32(canvas.width) / framed.size.x)
  if detail > @cliff.width() { @cliff = Cliff(detail) }

  var frame = Frame(canvas)
  scene = frame.render_to_texture(frame.width, frame.height, transparent, (edit pass) => {
    pass.camera = framed
    @draw_land(edit pass, world)
  })

  frame.render_to_screen(
    black,
    (edit pass) => pass.fill(pixel => develop(scene.sample(pixel.uv).rgb(), pixel.uv)),
  )
}

// This goes up in large steps, so that the cliff isn't drawn again at each frame of a resize.
fn cliff_detail(pixels_per_meter: F32) -> Extent {
  (cliff.bounds.size.x * pixels_per_meter / 512).ceil().to_int_clamped(1, 6) * 512
}

fn Painter.draw_land(self, edit pass: RenderPass, world: World) {
  (light, framed) = (world.light(), pass.camera)
  pass.fill(pixel => desert.backdrop(pixel.position_2d(), light))
  pass.draw_quads(
    area(cliff.bounds),
    :alpha,
    quad => quad,
    (pixel, _) => @cliff.color_at(pixel.position_2d(), light),
  )

  sand = Camera2d { top_left: vec2(framed.top_left.x, desert.sand_level - 1), size: framed.size }
  pass.draw_quads(
    area(sand),
    :alpha,
    quad => quad,
    (pixel, _) => desert.dunes(pixel.position_2d(), light),
  )
}

// Darkens the corners, and lets bright colors fade gently to white.
fn develop(color: Rgb, uv: Vec2) -> Rgb {
  exposed = color * (1.65 - (uv - 0.5).length_squared() * 0.8)
  exposed.map(amount => (1 - exp(-max(amount, 0))).pow(1.15))
}
