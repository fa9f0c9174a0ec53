// The measures that the rules are kept in. Places on the bench are in cells, with y running up from
// the bench top. The rules themselves use whole numbers, so they need finer measures than that.

// Heights are counted in ticks. So are pressures, as the height of water that they could hold up.
pub const ticks_per_cell = 100

// One cell holds this many units of water, or of air at the room's pressure.
pub const units_per_cell = 4

// Real air would hold up 1,000 cells of water. This air is softer, so that you can see it squeeze.
pub const atmosphere = 400 * ticks_per_cell

// A depth or a pressure. The limits are far beyond anything on the bench.
pub type Ticks = Int where -1_000_000 <= it <= 1_000_000

// A height above the bench top.
pub type Height = Int where 0 <= it <= 100_000

pub fn to_height(cells: F32) -> Height {
  (cells * ticks_per_cell).round().to_int_clamped(0, 100_000)
}

pub fn to_cells(ticks: Int) -> F32 { F32(ticks) / ticks_per_cell }

// The world moves in steps of this length.
pub const step_seconds = 1.0 / 60.0

pub table Pace | speed: F64 {
  paused       | 0.0
  steady       | 1.0
  fast         | 4.0
}
