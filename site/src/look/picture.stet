// Draws one frame. The apparatus is drawn by itself first, so that it can cast shadows on the wall.
import browser
import graphics as g
import shading { Rgb, Vec2, black, direction, rgb, sqrt, transparent, vec2, white }
import ../rig { Rig }
import ../scenery/scenery { Scenery }
import ../tools/hand { Hand }
import ./creatures
import ./cursor
import ./fittings
import ./glass { Glassware }
import ./paint { View }
import ./streams { Blob }
import ./swirls
import ./tubing
import ./wall

pub fn draw(canvas: HTMLCanvasElement, rig: Rig, scenery: Scenery, hand: Hand, view: View) {
  var frame = g.Frame.new(canvas)
  blobs = streams.gather(edit frame, flying_water(rig, scenery), view)
  clouds = swirls.gather_clouds(edit frame, scenery.puffs, view)
  apparatus = frame.render_to_texture(frame.width, frame.height, transparent, (edit pass) => {
    pass.camera = view.camera
    draw_apparatus(edit pass, rig, scenery, blobs, clouds, view)
    fittings.draw(edit pass, cursor.fittings_for(hand, rig), view)
  })

  light = frame.render_to_texture(
    frame.width / 4 + 1,
    frame.height / 4 + 1,
    transparent,
    (edit pass) => {
      pass.camera = view.camera
      pass.fill(pixel => light_at(pixel.position_2d(), apparatus, view))
    },
  )

  frame.render_to_screen(black, (edit pass) => {
    pass.camera = view.camera
    pass.fill(pixel => {
      front = pixel.sample(apparatus, pixel.uv)
      back = wall.color_at(pixel.position_2d(), view) * pixel.sample(light, pixel.uv).rgb()
      front.rgb() + back * (1 - front.a)
    })
  })
}

fn draw_apparatus(
  edit pass: g.RenderPass,
  rig: Rig,
  scenery: Scenery,
  blobs: g.Texture,
  clouds: g.Texture,
  view: View,
) {
  glassware = Glassware(rig.tanks, scenery)
  fittings.draw(edit pass, fittings.behind(rig), view)
  glassware.draw_insides(edit pass, clouds, view)
  creatures.draw(edit pass, scenery.creatures, rig, view)
  swirls.draw_bubbles(edit pass, scenery.bubbles, view)
  pass.fill_with_alpha(:premultiplied, pixel => streams.color_at(pixel.position_2d(), blobs, view))
  tubing.draw(edit pass, rig.hoses, view)
  glassware.draw_fronts(edit pass, view)
  fittings.draw(edit pass, fittings.in_front(rig, scenery.traffic), view)
}

fn flying_water(rig: Rig, scenery: Scenery) -> List<Blob> {
  rig.room.drops.map(drop => Blob { drop })
    + scenery.sprays.map(spray => Blob { drop: spray.drop })
    + scenery.flecks.map(fleck => Blob { drop: fleck.drop, size: 0.42 })
}

const toward_sun = vec2(-3.4, 2.6)
const shadow_samples = 16

// Turning by this much each time spreads samples evenly round a point.
const golden_angle: F32 = 2.4

// Sunlight takes the color of whatever it has come through, so water casts a colored shadow.
fn light_at(at: Vec2, apparatus: g.Texture, view: View) -> Rgb {
  var sum = transparent
  for k in 0..shadow_samples {
    blur = direction(F32(k) * golden_angle) * sqrt((F32(k) + 0.5) / shadow_samples) * 1.1
    sum += apparatus.sample(view.uv_of(at + toward_sun + blur))
  }

  blocked = sum / F32(shadow_samples)
  white.mix(blocked.rgb() * rgb(0.7, 0.74, 0.8) + (1 - blocked.a), 0.52)
}
