// A pump on a hose. It holds nothing itself, and only adds to the push.
import ./hose { Side }
import ./units { ticks_per_cell }

// That of a circle round its casing, in cells. Its arrowhead sticks out farther.
pub const radius: F32 = 4.6

// `cells` is how high it can lift water.
pub table Strength | cells: Int {
  low              | 20
  medium           | 50
  high             | 100
}

// Its arrow points `toward` one end of the hose.
pub data Pump { joint: Size, toward: Side = :end, strength: Strength = :medium, is_on: Bool = true }

// What it adds to the push toward the hose's end, in ticks.
pub fn Pump.boost(self) -> Int {
  if @is_on { @toward.sign() * @strength.cells * ticks_per_cell } else { 0 }
}

// It has the next strength, and after the highest it turns round.
pub fn Pump.next(self) -> Pump {
  match @strength {
    :low => Pump { ..self, strength: :medium }
    :medium => Pump { ..self, strength: :high }
    :high => Pump { ..self, strength: :low, toward: @toward.opposite() }
  }
}
