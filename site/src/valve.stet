// A one-way valve on a hose.
import ./hose { Side }

// Half the length of its body, in cells.
pub const radius: F32 = 3.5

// Its arrow points `toward` one end of the hose.
pub data Valve { joint: Size, toward: Side = :end }

// Which side of it a parcel is on.
pub fn Valve.side_of(self, slot: Size) -> Side {
  if slot < @joint { :start } else { :end }
}

pub fn Valve.turned(self) -> Valve { Valve { ..self, toward: @toward.opposite() } }
