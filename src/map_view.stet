// Draws the yard from above. A cell is two columns wide, which makes it about square.
import extra/tui { Frame, Style }
import ./app { App }
import ./grid { Area, Cell }
import ./light { Shade, SunMap }
import ./palette { Rgb }
import ./plan { Bed, Obstacle }
import ./sun

// Where a row or column of `size` cells starts. It's centered on the scene from `low` to `high` if
// that fits, and otherwise follows the cursor.
fn window_start(size: Int, low: Int, high: Int, cursor: Int) -> Int {
  spare = size - (high - low + 1)
  start = if spare >= 0 { low - spare / 2 } else { (cursor - size / 2).clamp(low, low - spare) }
  start.clamp(cursor - size + 1, cursor).clamp(-grid.reach, grid.reach - size + 1)
}

// The cells that are on the screen, if there's room for any.
fn window(state: App, columns: Int, rows: Int) -> Area? {
  (width, depth) = (min(columns, 2 * grid.reach), min(rows, 2 * grid.reach))
  if width == 0 or depth == 0 { return none }

  var scene = state.garden.yard()
  for obstacle in state.garden.obstacles { scene = scene.joined(obstacle.area) }
  left = window_start(width, scene.left, scene.right, state.cursor.x)
  Area.at(left, window_start(depth, scene.top, scene.bottom, state.cursor.y), width, depth)
}

// What's drawn for one cell.
data Tile { text: Text, style: Style }

// Whole hours, rounded down.
pub fn hours_mark(steps: Int) -> Text {
  hours = steps / sun.steps_per_hour
  if hours < 10 { "{hours}" } else { "+" }
}

fn obstacle_tile(obstacle: Obstacle) -> Tile {
  match obstacle.kind {
    :house => Tile { text: "░░", style: palette.house.lettering(25) }
    :fence => Tile {
      text: if obstacle.area.depth() > obstacle.area.width() { "││" } else { "══" },
      style: palette.wood.lettering(40),
    }
    :tree(_) => Tile { text: "()", style: palette.wood.lettering(90) }
  }
}

// What the map says of one cell.
type Glow = total(Int) | sunlit | shaded | beyond_the_yard

fn Glow.mark(self) -> Text {
  match self {
    :total(steps) => hours_mark(steps)
    :shaded => ":"
    :sunlit | :beyond_the_yard => " "
  }
}

fn Glow.fill(self) -> Rgb {
  match self {
    :total(steps) => palette.heat(steps)
    :sunlit => palette.sunlit
    :shaded => palette.shade
    :beyond_the_yard => palette.beyond
  }
}

// A bed's cells are green where they meet its target, and red where they fall short.
fn bed_tile(bed: Bed, cell: Cell, glow: Glow) -> Tile {
  has_trellis = bed.trellis is some(trellis) and trellis.side.of(bed.area).has(cell)
  fill = match glow {
    :total(steps) if steps >= bed.target => palette.bright_bed
    :total(_) | :beyond_the_yard => palette.dim_bed
    :sunlit => palette.bright_bed
    :shaded => palette.bright_bed.toward(palette.black, 55)
  }

  Tile { text: (if has_trellis { "#" } else { " " }) + glow.mark(), style: fill.solid() }
}

fn ground_tile(state: App, cell: Cell, glow: Glow) -> Tile {
  if state.garden.obstacles.any(obstacle => obstacle.spreads_over(cell)) {
    style = Style { color: palette.leaves.color(), background: glow.fill().color() }
    return Tile { text: "♣{glow.mark()}", style }
  }

  Tile { text: " {glow.mark()}", style: glow.fill().lettering(45) }
}

fn tile(state: App, cell: Cell, glow: Glow) -> Tile {
  if cell == state.cursor { return Tile { text: "[]", style: palette.cursor.solid() } }
  if state.sketch() is some(area) and area.has(cell) {
    return Tile { text: "··", style: palette.sketch.solid() }
  }

  if state.garden.beds.last_where(bed => bed.area.has(cell)) is some(bed) {
    return bed_tile(bed, cell, glow)
  }

  if state.garden.obstacles.last_where(obstacle => obstacle.ground().has(cell)) is some(obstacle) {
    return obstacle_tile(obstacle)
  }

  ground_tile(state, cell, glow)
}

// The light in the part of the yard that's on the screen.
type Lighting = totals(SunMap) | moment(Area, Shade) | night(Area) | out_of_sight

fn lighting(state: App, visible: Area) -> Lighting {
  area = visible.shared(state.garden.yard()) else return :out_of_sight
  if state.lens is not :shadows { return :totals(SunMap.of(state.garden, state.days(), area)) }
  ray = state.ray() else return :night(area)
  :moment(area, Shade.cast(state.garden.solids(state.day.month), ray))
}

fn Lighting.at(self, cell: Cell) -> Glow {
  match self {
    :totals(map) if map.at(cell) is some(steps) => :total(steps)
    :moment(area, shade) if area.has(cell) => if shade.covers(cell) { :shaded } else { :sunlit }
    :night(area) if area.has(cell) => :shaded
    else => :beyond_the_yard
  }
}

pub fn draw(edit frame: Frame, state: App) {
  visible = window(state, frame.columns / 2, frame.rows) else return
  lit = lighting(state, visible)
  for y in visible.top..=visible.bottom {
    for x in visible.left..=visible.right {
      drawn = tile(state, Cell { x, y }, lit.at(Cell { x, y }))
      frame.put(2 * (x - visible.left), y - visible.top, drawn.text, drawn.style)
    }
  }
}
