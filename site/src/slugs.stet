// How water and air slip past each other in a hose. A slug is water with air
// at both ends, and only a pump or a valve holds one up for long.
import ./arrival { Arrival }
import ./flow { Mouth }
import ./hose { Hose, Side, Stretch }
import ./laws/backflow { may_slide, nothing_gets_back }
import ./laws/losses { keeps_to_itself, loses_only_to_hoses }
import ./laws/siphons { skips_no_climb }
import ./laws/terms { is_shut }
import ./lifts { held_down }
import ./openings { deliver, draw_air }
import ./rig { Place, Rig }

// ## Which water slides

// Water moves on by taking the parcel at its `tail` and putting it at its `nose`. If that would be
// outside the stretch, the parcel drips from the opening on that side.
pub type Slide = along(tail: Size, nose: Size) | out(tail: Size, side: Side)

// Water stays put unless it can fall by more than this many ticks. That's less than one parcel, so
// even a single drop runs down a slope.
const stickiness = 4

// Slugs always slide, but bubbles rise only while the stretch `is_still`.
fn slides_in(
  hose: Hose,
  stretch: Stretch,
  start: Mouth,
  end: Mouth,
  is_still: Bool,
) -> List<Slide> {
  claim result.all(slide => may_slide(hose, stretch, slide))
  claim result.all(slide => skips_no_climb(hose, stretch, slide))

  var slides = List<Slide>(), from = stretch.start.joint
  while from < stretch.end.joint {
    length = hose.parcels[from..stretch.end.joint].find_where(parcel => parcel.is_air())
      else stretch.end.joint - from
    to = from + length
    slide = if length == 0 {
      none
    } else if from == stretch.start.joint and start.is_under_water() {
      if is_still { fall_forward(hose, stretch, to) } else { none }
    } else if to == stretch.end.joint and end.is_under_water() {
      if is_still { fall_backward(hose, stretch, from) } else { none }
    } else {
      slide_slug(hose, stretch, from, to)
    }

    if slide is some(found) and not found.crosses_valve(hose, stretch) { slides.push(found) }
    from = to + 1
  }

  slides
}

// Water goes one way in a slide and air the other, so a valve stops it whichever way it points.
fn Slide.crosses_valve(self, hose: Hose, stretch: Stretch) -> Bool {
  valve = hose.valve_in(stretch) else return false
  match self {
    :along(tail, nose) => valve.side_of(tail) != valve.side_of(nose)
    :out(tail, side) => valve.side_of(tail) != side
  }
}

// Air can't slip past a nose that points up, which is why a U-bend traps it.
fn slide_slug(hose: Hose, stretch: Stretch, from: Size, to: Size) -> Slide? {
  fall = hose.heights[from] - hose.heights[to]
  if fall > stickiness and hose.heights[to] <= hose.heights[to - 1] {
    return if to == stretch.end.joint { :out(from, :end) } else { :along(from, to) }
  }

  if -fall > stickiness and hose.heights[from] <= hose.heights[from + 1] {
    return if from == stretch.start.joint { :out(to - 1, :start) } else { :along(to - 1, from - 1) }
  }

  none
}

// Water that's joined to a tank's can't slide. But if it ends at the top of a bubble, its last
// parcel falls toward the bottom, and so the bubble rises. It lands where the hose turns uphill, if
// that comes first.
fn fall_forward(hose: Hose, stretch: Stretch, top: Size) -> Slide? {
  bottom = top + try hose.parcels[top..stretch.end.joint].find_where(parcel => parcel.is_water())
  var landing = top
  while landing < bottom and hose.heights[landing + 1] <= hose.heights[landing] { landing += 1 }
  if can_fall(hose, top, top - 1, landing, bottom) { :along(top - 1, landing - 1) } else { none }
}

fn fall_backward(hose: Hose, stretch: Stretch, top: Size) -> Slide? {
  first = stretch.start.joint
  bottom = first + 1 + try hose.parcels[first..top].find_last_where(parcel => parcel.is_water())
  var landing = top
  while landing > bottom and hose.heights[landing - 1] <= hose.heights[landing] { landing -= 1 }
  if can_fall(hose, top, top + 1, landing, bottom) { :along(top, landing) } else { none }
}

fn can_fall(hose: Hose, top: Size, behind: Size, landing: Size, bottom: Size) -> Bool {
  hose.heights[behind] >= hose.heights[top]
    and hose.heights[top] - max(hose.heights[landing], hose.heights[bottom]) > stickiness
}

// ## Sliding it

// Slugs slide downhill by one parcel, and air takes their place.
pub fn slip(edit rig: Rig, place: Place, is_still: Bool, edit arrivals: List<Arrival>) {
  proved require not is_shut(rig, place)
  claim rig.conserves(old rig) and keeps_to_itself(rig, old rig, place)
  claim nothing_gets_back(rig, old rig, place)
  claim loses_only_to_hoses(rig, old rig)

  hose = rig.hoses[place.hose]
  stretch = hose.stretches[place.stretch]
  (start, end) = (hose.mouth(stretch.start, rig.tanks), hose.mouth(stretch.end, rig.tanks))
  slides = slides_in(hose, stretch, start, end, is_still)
  for slide in slides { apply_slide(edit rig, place, slide, edit arrivals) }
}

// In cells a second. A drip has no drive to give it a speed, so it gets enough to clear the hose.
// Even from a prick that points straight up, that takes it little more than a cell.
const drip_speed: F32 = 20

fn apply_slide(edit rig: Rig, place: Place, slide: Slide, edit arrivals: List<Arrival>) {
  proved require not is_shut(rig, place)
  require place.stretch < rig.hoses[place.hose].stretches.size
  proved require may_slide(
    rig.hoses[place.hose],
    rig.hoses[place.hose].stretches[place.stretch],
    slide,
  )
  claim rig.conserves(old rig) and keeps_to_itself(rig, old rig, place)
  claim nothing_gets_back(rig, old rig, place)
  claim loses_only_to_hoses(rig, old rig)
  claim every index in 0..rig.tanks.size { rig.tanks[index].water >= (old rig).tanks[index].water }

  match slide {
    :along(tail, nose) => rig.hoses[place.hose].parcels.swap(tail, nose)
    :out(tail, side) => {
      speed = held_down(rig, place, side, drip_speed)
      bubble = draw_air(edit rig, place, side) else return
      drip = replace(edit rig.hoses[place.hose].parcels[tail], bubble)
      deliver(edit rig, place, side, drip, speed, edit arrivals)
    }
  }
}
