// Plain geometry, which knows nothing of the film. x runs to the right, and y down.

pub data Point { x: F64, y: F64 }

// How far apart they are across or down, whichever is more.
pub fn Point.gap_to(self, other: Point) -> F64 { max((@x - other.x).abs(), (@y - other.y).abs()) }

pub data Line { from: Point, to: Point }

// Whether some part of the line is within `reach` of the point, both across and down.
pub fn Line.comes_within(self, reach: F64, point: Point) -> Bool {
  (run, rise) = (@to.x - @from.x, @to.y - @from.y)
  min(@from.x, @to.x) - reach < point.x < max(@from.x, @to.x) + reach
    and min(@from.y, @to.y) - reach < point.y < max(@from.y, @to.y) + reach
    and ((point.x - @from.x) * rise - (point.y - @from.y) * run).abs()
      < reach * (run.abs() + rise.abs())
}

pub data Rectangle { left: F64, top: F64, right: F64, bottom: F64 }

// It reaches this far `across` and `down` from its middle, and as far the other way.
pub fn Rectangle.around(middle: Point, across: F64, down: F64) -> Rectangle {
  Rectangle {
    left: middle.x - across,
    top: middle.y - down,
    right: middle.x + across,
    bottom: middle.y + down,
  }
}

pub fn Rectangle.moved_down(self, distance: F64) -> Rectangle {
  Rectangle { ..self, top: @top + distance, bottom: @bottom + distance }
}

pub fn Rectangle.has(self, point: Point) -> Bool {
  @left < point.x < @right and @top < point.y < @bottom
}

pub fn Rectangle.overlaps(self, other: Rectangle) -> Bool {
  @left < other.right and other.left < @right and @top < other.bottom and other.top < @bottom
}

pub fn rounded(number: F64) -> Int { number.round().to_int() else panic("it's on the screen") }
