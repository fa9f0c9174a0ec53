// The shape of a glass tank, as a stack of rows that are each one cell high. Places here are
// measured from the middle of the tank's floor.
import bytes { Bytes }
import shading { mix }
import ./units { ticks_per_cell, units_per_cell }

pub const min_width = 4
pub const max_width = 200
pub const min_height = 4
pub const max_height = 160

// How many units of water fill one row.
pub type RowSize = Int where min_width * units_per_cell <= it <= max_width * units_per_cell

// Where the two walls are at some height.
pub data Span { left: F32, right: F32 }

pub fn Span.width(self) -> F32 { @right - @left }
pub fn Span.middle(self) -> F32 { (@left + @right) / 2 }
pub fn Span.has(self, x: F32) -> Bool { @left <= x <= @right }

pub fn Span.mix(self, other: Span, along: F32) -> Span {
  Span { left: mix(@left, other.left, along), right: mix(@right, other.right, along) }
}

// Row r lies between spans[r] and spans[r + 1].
pub type Shape { pub readonly spans: List<Span>, pub readonly rows: List<RowSize> }
  where spans.size == rows.size + 1 and 1 <= rows.size <= max_height

pub Shape is Bytes

// `spans` go from the floor to the rim. Any that are too narrow are widened.
pub fn Shape.new(spans: [Span]) -> Shape {
  require 2 <= spans.size <= max_height + 1

  widened = spans.map(span => {
    half = span.width().clamp(min_width, max_width) / 2
    Span { left: span.middle() - half, right: span.middle() + half }
  })

  rows = List.filled_by(spans.size - 1, row => row_size(widened[row], widened[row + 1]))
  Shape { spans: widened, rows }
}

fn row_size(below: Span, above: Span) -> RowSize {
  units = (below.width() + above.width()) / 2 * units_per_cell
  units.round().to_int_clamped(min_width * units_per_cell, max_width * units_per_cell)
}

// Whether its rows are the size that its walls make them. Only one that's read back may fail this.
pub fn Shape.fits_its_walls(self) -> Bool {
  // Widening rounds a little.
  @spans.all(span => min_width - 1 < span.width() < max_width + 1)
    and @rows == List.filled_by(@rows.size, row => row_size(@spans[row], @spans[row + 1]))
}

pub fn Shape.box(width: F32, height: Size) -> Shape {
  Shape(List.filled(height + 1, Span { left: -width / 2, right: width / 2 }))
}

// A shape as if turned on a lathe. `profile` gives its width at several heights, from 0 to the rim.
pub fn Shape.turned(profile: [(Size, F32)]) -> Shape {
  var widths: List<F32> = [profile[0].1]
  for k in 1..profile.size {
    ((from, from_width), (to, to_width)) = (profile[k - 1], profile[k])
    for row in from + 1..=to {
      widths.push(mix(from_width, to_width, F32(row - from) / F32(to - from)))
    }
  }

  Shape.rounded(widths.map(width => Span { left: -width / 2, right: width / 2 }))
}

// Rounds off the corners in the walls, and leaves the floor and the rim as they are.
pub fn Shape.rounded(take spans: List<Span>) -> Shape {
  for _ in 0..4 {
    rough = copy spans
    for k in 1..rough.size - 1 {
      spans[k] = Span {
        left: (rough[k - 1].left + 2 * rough[k].left + rough[k + 1].left) / 4,
        right: (rough[k - 1].right + 2 * rough[k].right + rough[k + 1].right) / 4,
      }
    }
  }

  Shape(spans)
}

// The same glass, cut off at this height or carried on up to it. Any new walls are those of its
// `former` shape, and are upright above the rim of that.
pub fn Shape.with_height(self, height: Size, former: Shape) -> Shape {
  require 1 <= height <= max_height
  claim result.rows.size == height and result.keeps_glass_of(self)
  claim every k in @spans.size..=height {
    identical(result.spans[k], former.spans[min(k, former.rows.size)])
  }

  spans = List.filled_by(height + 1, k => @spans.get(k) else former.spans[min(k, former.rows.size)])
  rows = List.filled_by(height, k => @rows.get(k) else row_size(spans[k], spans[k + 1]))
  Shape { spans, rows }
}

// Up to the lower of their rims, the two have the same walls and hold the same.
pub spec fn Shape.keeps_glass_of(self, was: Shape) -> Bool {
  lower = min(@rows.size, was.rows.size)
  (every k in 0..=lower { identical(@spans[k], was.spans[k]) })
    and every row in 0..lower { @rows[row] == was.rows[row] }
}

pub fn Shape.height(self) -> F32 { F32(@rows.size) }
pub fn Shape.capacity(self) -> Int { @rows.sum() }

// Below the floor or above the rim, this is the floor's span or the rim's.
pub fn Shape.span_at(self, y: F32) -> Span {
  row = y.to_int_clamped(0, @rows.size - 1)
  @spans[row].mix(@spans[row + 1], (y - F32(row)).clamp(0, 1))
}

// The farthest that it reaches to each side.
pub fn Shape.bounds(self) -> Span {
  var bounds = @spans[0]
  for span in @spans {
    bounds = Span { left: min(bounds.left, span.left), right: max(bounds.right, span.right) }
  }

  bounds
}

// How many ticks deep this much water stands. It's never deeper than the rim.
pub fn Shape.depth_of(self, water: Size) -> Int {
  claim 0 <= result <= @rows.size * ticks_per_cell
  claim (result == 0) == (water == 0)

  // The surface is above a row's floor exactly when there's more water than fills the rows below.
  claim every row in 0..@rows.size {
    (result > row * ticks_per_cell) == (water > @rows[..row].sum())
  }

  // Within that row, it's the first tick that has room for all the water beneath it.
  claim every row, size in @rows {
    if row * ticks_per_cell < result and water <= @rows[..row].sum() + size {
      ticks = result - row * ticks_per_cell
      (ticks - 1) * size < (water - @rows[..row].sum()) * ticks_per_cell <= ticks * size
    }
  }

  var left = water
  for row, size in @rows {
    if left <= size {
      return row * ticks_per_cell + (left * ticks_per_cell).ceil_div(size)
    }

    left -= size
  }

  @rows.size * ticks_per_cell
}

// How much water stands this many rows deep.
pub fn Shape.volume_to(self, depth: Size) -> Size { @rows[..min(depth, @rows.size)].sum() }
