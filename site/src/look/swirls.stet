// What floats in the water: clouds of dye, and bubbles.
import gpu
import graphics as g
import shading { Quad, Vec2, noise, rgb, saturate, smoothstep, sqrt, transparent, vec2, white }
import ../dye { Tint }
import ../scenery/scenery { Bubble, Puff }
import ./paint { View, band, layer, over }

// The texture holds the clouds' thickness as alpha, and their tints weighted by that.
pub fn gather_clouds(edit frame: g.Frame, puffs: [Puff], view: View) -> g.Texture {
  frame.render_to_texture(frame.width / 3 + 1, frame.height / 3 + 1, transparent, (edit pass) => {
    pass.camera = view.camera
    pass.draw_quads(
      gpu.Buffer.of(puffs),
      :sum,
      puff => Quad.square(puff.at, 1.4 + sqrt(saturate(1 - puff.life)) * 5.5),
      (pixel, puff) => {
        nearness = saturate(1 - (pixel.uv * 2 - 1).length_squared())
        layer(puff.tint, nearness * nearness * puff.life.powi(2) * 0.4)
      },
    )
  })
}

// The tint at a place in water that's `mixed` elsewhere. Noise tears the round clouds into wisps.
pub fn tint_at(at: Vec2, mixed: Tint, clouds: g.Texture, view: View) -> Tint {
  drift = vec2(0, view.time * 0.4)
  coarse = vec2(noise(at * 0.25 + drift), noise(at * 0.25 + 31 - drift)) - 0.5
  fine = vec2(noise(at * 0.7 + coarse * 5), noise(at * 0.7 + 13 + coarse * 5)) - 0.5
  cloud = clouds.sample(view.uv_of(at + coarse * 3.6 + fine * 2.2))
  (mixed * 0.4 + cloud.rgb()) / (0.4 + cloud.a) * (1 - 0.2 * smoothstep(0, 1.5, cloud.a))
}

pub fn draw_bubbles(edit pass: g.RenderPass, bubbles: [Bubble], view: View) {
  pass.draw_quads(
    gpu.Buffer.of(bubbles),
    :premultiplied,
    bubble => Quad.square(bubble.at, bubble.radius + 0.3),
    (pixel, bubble) => {
      offset = (pixel.position_2d() - bubble.at) / bubble.radius
      skin = layer(rgb(0.9, 0.97, 1), 0.18 + smoothstep(0.55, 1, offset.length()) * 0.6)
      glint = layer(white, band((offset - vec2(-0.35, 0.4)).length(), 0, 0.36))
      over(glint, skin) * view.cover((offset.length() - 1) * bubble.radius)
    },
  )
}
