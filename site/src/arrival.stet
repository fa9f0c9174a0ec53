// What a step or a tool tells the scenery, which makes its splashes and bubbles from these.
import shading { Vec2 }
import ./flow { Parcel }

// A parcel that has just come to a tank, or to the bench top if `tank` is none. A jet is counted
// where it sets out, and not where it lands.
pub data Arrival { parcel: Parcel, at: Vec2, velocity: Vec2, tank: Size?, is_jet: Bool = false }
