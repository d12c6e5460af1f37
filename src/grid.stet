// The map's square cells. The yard's top left cell is (0, 0), x runs right and y runs down.

// How far the map goes from the yard's corner. It leaves room for the neighbors' houses and trees.
pub const reach = 1000

pub type Coordinate = Int where -reach <= it <= reach

pub data Cell { x: Coordinate, y: Coordinate }

// Returns none beyond the end of the map.
pub fn Cell.moved(self, right: Int, down: Int) -> Cell? {
  Cell { x: try Coordinate.of(@x + right), y: try Coordinate.of(@y + down) }
}

// A rectangle of cells, which includes all four of its edges.
pub data Area { left: Coordinate, top: Coordinate, right: Coordinate, bottom: Coordinate }
  where left <= right and top <= bottom

// Returns none if it would be empty, or pass the end of the map.
pub fn Area.at(left: Int, top: Int, width: Int, depth: Int) -> Area? {
  if width < 1 or depth < 1 { return none }
  Area {
    left: try Coordinate.of(left),
    top: try Coordinate.of(top),
    right: try Coordinate.of(left + width - 1),
    bottom: try Coordinate.of(top + depth - 1),
  }
}

// A square with this cell as its `middle`.
pub fn Area.around(middle: Cell, side: Int) -> Area? {
  Area.at(middle.x - (side - 1) / 2, middle.y - (side - 1) / 2, side, side)
}

pub fn Area.between(a: Cell, b: Cell) -> Area {
  Area { left: min(a.x, b.x), top: min(a.y, b.y), right: max(a.x, b.x), bottom: max(a.y, b.y) }
}

pub fn Area.width(self) -> Int { @right - @left + 1 }
pub fn Area.depth(self) -> Int { @bottom - @top + 1 }

pub fn Area.middle(self) -> Cell {
  Cell { x: @left + (@right - @left) / 2, y: @top + (@bottom - @top) / 2 }
}

pub fn Area.has(self, cell: Cell) -> Bool {
  @left <= cell.x <= @right and @top <= cell.y <= @bottom
}

pub fn Area.holds(self, inner: Area) -> Bool {
  claim result == every cell: Cell {
    if inner.has(cell) { @has(cell) }
  }

  spec first = Cell { x: inner.left, y: inner.top }
  spec last = Cell { x: inner.right, y: inner.bottom }
  prove (every cell in [first, last] { @has(cell) }) == (@has(first) and @has(last))
  @left <= inner.left and inner.right <= @right and @top <= inner.top and inner.bottom <= @bottom
}

spec fn Cell.is_within(self, cells: Int, other: Cell) -> Bool {
  (@x - other.x).abs() <= cells and (@y - other.y).abs() <= cells
}

spec fn Area.nearest_to(self, cell: Cell) -> Cell {
  Cell { x: cell.x.clamp(@left, @right), y: cell.y.clamp(@top, @bottom) }
}

// Whether fewer than `gap` cells lie between them. With no gap, it's whether they overlap.
pub fn Area.meets(self, other: Area, gap: u8 = 0) -> Bool {
  claim every a: Cell {
    every b: Cell {
      if @has(a) and other.has(b) and a.is_within(gap, b) { result }
    }
  }

  // It's true only if there's such a pair.
  spec ours = @nearest_to(Cell { x: other.left, y: other.top })
  spec theirs = other.nearest_to(ours)
  claim if result {
    @has(ours) and other.has(theirs) and ours.is_within(gap, theirs)
  }

  @left <= other.right + gap
    and other.left <= @right + gap
    and @top <= other.bottom + gap
    and other.top <= @bottom + gap
}

pub fn Area.moved(self, right: Int, down: Int) -> Area? {
  Area.at(@left + right, @top + down, @width(), @depth())
}

// The smallest area that holds them both.
pub fn Area.joined(self, other: Area) -> Area {
  Area {
    left: min(@left, other.left),
    top: min(@top, other.top),
    right: max(@right, other.right),
    bottom: max(@bottom, other.bottom),
  }
}

// The cells that are in both, if there are any.
pub fn Area.shared(self, other: Area) -> Area? {
  if not @meets(other) { return none }
  Area {
    left: max(@left, other.left),
    top: max(@top, other.top),
    right: min(@right, other.right),
    bottom: min(@bottom, other.bottom),
  }
}
