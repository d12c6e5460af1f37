// Draws the yard from above. A cell is two columns wide, which makes it about square. Zoomed out,
// it's a dot of one column by half a row.
import extra/tui { Frame, Style, truncate }
import ./app { App }
import ./grid { Area, Cell }
import ./light { Shade, SunMap, is_worst_total }
import ./palette { Rgb }
import ./pick
import ./plan { Bed, Obstacle, Side }
import ./sun

// Where a row or column of `size` cells starts. It's centered on the scene from `low` to `high` if
// that fits, and otherwise follows the cursor.
fn window_start(size: Int, low: Int, high: Int, cursor: Int) -> Int {
  spare = size - (high - low + 1)
  start = if spare >= 0 { low - spare / 2 } else { (cursor - size / 2).clamp(low, low - spare) }
  start.clamp(cursor - size + 1, cursor).clamp(-grid.reach, grid.reach - size + 1)
}

// The cells that are on the screen, if there's room for any.
fn window(state: App, columns: Int, rows: Int) -> Area? {
  (width, depth) = (min(columns, 2 * grid.reach), min(rows, 2 * grid.reach))
  if width == 0 or depth == 0 { return none }

  var scene = state.garden.yard()
  for obstacle in state.garden.obstacles { scene = scene.joined(obstacle.area) }
  left = window_start(width, scene.left, scene.right, state.cursor.x)
  Area.at(left, window_start(depth, scene.top, scene.bottom, state.cursor.y), width, depth)
}

// What's drawn for one cell.
data Tile { text: Text, style: Style, dot: Rgb }

fn Tile.solid(text: Str, fill: Rgb) -> Tile { Tile { text, style: fill.solid(), dot: fill } }

fn Tile.faint(text: Str, fill: Rgb) -> Tile { Tile { text, style: fill.lettering(45), dot: fill } }

// Whole hours, rounded down.
pub fn hours_mark(steps: Int) -> Text {
  hours = steps / sun.steps_per_hour
  if hours < 10 { "{hours}" } else { "+" }
}

fn obstacle_tile(obstacle: Obstacle, is_held: Bool) -> Tile {
  (text, fill): (Str, Rgb) = match obstacle.kind {
    :house => ("░░", palette.house)
    :fence if obstacle.area.depth() > obstacle.area.width() => ("││", palette.wood)
    :fence => ("══", palette.wood)
    :tree(_) => ("()", palette.wood)
  }

  if is_held { Tile.solid(text, palette.cursor) } else { Tile.faint(text, fill) }
}

// What the map says of one cell.
type Glow = total(Int) | sunlit | shaded | beyond_the_yard

fn Glow.mark(self) -> Text {
  match self {
    :total(steps) => hours_mark(steps)
    :shaded => ":"
    :sunlit | :beyond_the_yard => " "
  }
}

fn Glow.fill(self) -> Rgb {
  match self {
    :total(steps) => palette.heat(steps)
    :sunlit => palette.sunlit
    :shaded => palette.shade
    :beyond_the_yard => palette.beyond
  }
}

fn bed_fill(bed: Bed, glow: Glow) -> Rgb {
  // A bed's cells are green where they meet its target, and red where they fall short.
  claim if glow is :total(steps) { (result.green > result.red) == (steps >= bed.target) }

  match glow {
    :total(steps) if steps >= bed.target => palette.bright_bed
    :total(_) | :beyond_the_yard => palette.dim_bed
    :sunlit => palette.bright_bed
    :shaded => palette.bright_bed.toward(palette.black, 55)
  }
}

fn bed_tile(bed: Bed, cell: Cell, glow: Glow, is_held: Bool) -> Tile {
  has_trellis = bed.trellis is some(trellis) and trellis.side.of(bed.area).has(cell)
  fill = bed_fill(bed, glow)
  text = (if has_trellis { "#" } else if is_held { "·" } else { " " }) + glow.mark()
  plain = Tile.solid(text, if is_held { fill.toward(palette.white, 20) } else { fill })
  if has_trellis { Tile { ..plain, dot: plain.dot.toward(palette.black, 35) } } else { plain }
}

// A suggested place is drawn as an outline.
fn suggestion_tile(state: App, cell: Cell) -> Tile? {
  index = try state.suggestions().find_where(place => place.area.has(cell))
  area = state.suggestions()[index].area
  if not Side.all.any(side => side.of(area).has(cell)) { return none }
  Tile.faint("··", palette.suggestion.toward(palette.white, 25 * index))
}

fn ground_tile(state: App, cell: Cell, glow: Glow) -> Tile {
  fill = glow.fill()
  tree = state.garden.obstacles.last_where(obstacle => obstacle.spreads_over(cell))
    else return Tile.faint(" {glow.mark()}", fill)

  is_bare = state.lens is not :season and tree.foliage(state.day.month) is none
  (mark, color): (Str, Rgb) = if is_bare { ("'", palette.wood) } else { ("♣", palette.leaves) }
  Tile.faint(mark + glow.mark(), fill.toward(color, 30))
}

fn tile(state: App, cell: Cell, lit: Lighting) -> Tile {
  held = state.held()
  if cell == state.cursor and held is none { return Tile.solid("[]", palette.cursor) }

  if state.sketch() is some(area) and area.has(cell) { return Tile.solid("··", palette.sketch) }

  shown = state.on_top_at(cell)
  match shown {
    some(:bed(i)) => bed_tile(state.garden.beds[i], cell, lit.in_bed(i, cell), shown == held)
    some(:obstacle(i)) => obstacle_tile(state.garden.obstacles[i], shown == held)
    none => suggestion_tile(state, cell) else ground_tile(state, cell, lit.at(cell))
  }
}

// The light in the part of the yard that's on the screen.
type Lighting =
  | totals(ground: SunMap, beds: List<SunMap?>)
  | moment(Area, Shade)
  | night(Area)
  | out_of_sight

// A bed's cells are shown in its own season, if that isn't the map's, so they agree with its
// verdict.
fn own_season(state: App, bed: Bed, visible: Area) -> SunMap? {
  if state.lens is not :season or bed.season == state.season() { return none }
  SunMap.of(state.garden, bed.season.days(), try bed.area.shared(visible))
}

fn lighting(state: App, visible: Area) -> Lighting {
  // The ground has the hours of the days that are shown, and a bed has those of its own season.
  claim every cell: Cell {
    if state.lens is not :shadows and visible.has(cell) and state.garden.yard().has(cell) {
      result.at(cell) is :total(steps) and is_worst_total(steps, state.garden, state.days(), cell)
    }
  }

  claim every i, bed in state.garden.beds {
    every cell: Cell {
      if state.lens is :season
          and visible.has(cell)
          and state.garden.yard().has(cell)
          and bed.area.has(cell) {
        result.in_bed(i, cell) is :total(steps)
          and is_worst_total(steps, state.garden, bed.season.days(), cell)
      }
    }
  }

  area = visible.shared(state.garden.yard()) else return :out_of_sight
  if state.lens is not :shadows {
    beds = state.garden.beds.map(bed => own_season(state, bed, area))
    return :totals(SunMap.of(state.garden, state.days(), area), beds)
  }

  ray = state.ray() else return :night(area)
  :moment(area, Shade.cast(state.garden.solids(state.day.month), ray))
}

fn Lighting.at(self, cell: Cell) -> Glow {
  match self {
    :totals(map, _) if map.at(cell) is some(steps) => :total(steps)
    :moment(area, shade) if area.has(cell) => if shade.covers(cell) { :shaded } else { :sunlit }
    :night(area) if area.has(cell) => :shaded
    else => :beyond_the_yard
  }
}

fn Lighting.in_bed(self, which: Size, cell: Cell) -> Glow {
  if self is :totals(_, beds) and beds[which]?.at(cell) is some(steps) { return :total(steps) }
  @at(cell)
}

// Writes each bed's name on it, unless that would hide the cursor or the bed's only row.
fn label_beds(edit frame: Frame, state: App, visible: Area) {
  for bed in state.garden.beds {
    if bed.area.has(state.cursor) or bed.area.width() < 2 or bed.area.depth() < 2 { continue }
    name = truncate(bed.name, 2 * bed.area.width())
    column = 2 * (bed.area.left - visible.left) + bed.area.width() - tui.display_width(name) / 2
    frame.put(column, bed.area.middle().y - visible.top, name, palette.wood.solid())
  }
}

fn draw_close(edit frame: Frame, state: App) {
  visible = window(state, frame.columns / 2, frame.rows) else return
  lit = lighting(state, visible)
  for y in visible.top..=visible.bottom {
    for x in visible.left..=visible.right {
      drawn = tile(state, Cell { x, y }, lit)
      frame.put(2 * (x - visible.left), y - visible.top, drawn.text, drawn.style)
    }
  }

  label_beds(edit frame, state, visible)
  for index, place in state.suggestions() {
    middle = place.area.middle()
    frame.put(
      2 * (middle.x - visible.left),
      middle.y - visible.top,
      "{index + 1}.",
      palette.suggestion.solid(),
    )
  }
}

fn draw_far(edit frame: Frame, state: App) {
  visible = window(state, frame.columns, 2 * frame.rows) else return
  lit = lighting(state, visible)
  for y in visible.top..visible.bottom by 2 {
    for x in visible.left..=visible.right {
      (upper, lower) = (tile(state, Cell { x, y }, lit), tile(state, Cell { x, y: y + 1 }, lit))
      style = Style { color: upper.dot.color(), background: lower.dot.color() }
      frame.put(x - visible.left, (y - visible.top) / 2, "▀", style)
    }
  }

  for index, place in state.suggestions() {
    middle = place.area.middle()
    row = (middle.y - visible.top).floor_div(2)
    frame.put(middle.x - visible.left, row, "{index + 1}", palette.suggestion.solid())
  }
}

pub fn draw(edit frame: Frame, state: App) {
  if state.is_zoomed_out { draw_far(edit frame, state) } else { draw_close(edit frame, state) }
}
