// A one-way valve on a hose.
import ./hose { Side }

// Its arrow points `toward` one end of the hose.
pub data Valve { joint: Size, toward: Side = :end }

// Which side of it a parcel is on.
pub fn Valve.side_of(self, slot: Size) -> Side {
  if slot < @joint { :start } else { :end }
}
