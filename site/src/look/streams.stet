// Water in flight. Each drop adds a soft blob to a texture, and the water is wherever those are
// thick enough, so drops that fly together join into one stream.
import gpu
import graphics as g
import shading { Quad, Rgba, Vec2, saturate, smoothstep, transparent, vec2, white }
import ../drop { Drop }
import ../dye { color_of }
import ../units { step_seconds }
import ./paint { View, layer }

// `size` is 1 for a whole unit of water, and less for the spray from a splash.
pub data Blob { drop: Drop, size: F32 = 1 }

const reach: F32 = 1.05

// The texture holds the blobs' thickness as alpha, and their tints weighted by that.
pub fn gather(edit frame: g.Frame, blobs: [Blob], view: View) -> g.Texture {
  frame.render_to_texture(frame.width, frame.height, transparent, (edit pass) => {
    pass.camera = view.camera
    pass.draw_quads(
      gpu.Buffer.of(blobs),
      :sum,
      blob => blob.quad(),
      (pixel, blob) => {
        layer(blob.drop.tint, saturate(1 - (pixel.uv * 2 - 1).length_squared()).powi(2))
      },
    )
  })
}

// A fast drop is drawn long and thin.
fn Blob.quad(self) -> Quad {
  moved = @drop.velocity * step_seconds
  forward = (moved + vec2(0, -0.001)).normalize_or_zero()
  Quad {
    center: @drop.at - moved,
    across: (forward * reach + moved * 1.3) * @size,
    down: forward.perpendicular() * (reach * @size / (1 + moved.length() * 0.2)),
  }
}

pub fn color_at(at: Vec2, blobs: g.Texture, view: View) -> Rgba {
  here = blobs.sample(view.uv_of(at))
  if here.a < 0.2 { return transparent }
  sunward = blobs.sample(view.uv_of(at + vec2(-0.22, 0.14))).a
  body = color_of(here.rgb() / here.a).map(light => light.pow(1.1) * 0.9)
  glint = smoothstep(0.8, 0.45, sunward / here.a) * smoothstep(0.4, 0.9, here.a)
  layer(
    (body * (0.6 + 0.4 * smoothstep(0.3, 0.8, here.a))).mix(white, glint * 0.65),
    smoothstep(0.2, 0.42, here.a) * 0.92,
  )
}
