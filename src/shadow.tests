import random
import ./samples { area }

// Draws the cells from (0, 0) to (6, 6).
fn picture(solid: Solid, right: sun.Run, down: sun.Run) -> Text {
  cast = solid.shadow(Ray { step: 0, right, down })
  rows = List.filled_by(7, y => {
    List.filled_by(7, x => Text(if cast.covers(Cell { x, y }) { "#" } else { "." })).join("")
  })

  rows.join("\n")
}

test "with the sun at 45°, a shadow is as long as the wall is tall" {
  wall = Solid { footprint: Footprint.square(area(1, 5, 4, 1)), height: 300 }
  expect picture(wall, 0, sun.rise) == """
    .......
    .......
    .####..
    .####..
    .####..
    .####..
    .......
    """
}

test "a post's shadow points away from the sun" {
  post = Solid { footprint: Footprint.square(area(5, 1, 1, 1)), height: 200 }
  expect picture(post, 2 * sun.rise, -sun.rise * 3 / 4) == """
    .......
    ....##.
    .####..
    .#.....
    .......
    .......
    .......
    """
}

test "a crown's shadow is round, and low sun gets in under it" {
  crown = Solid { footprint: Footprint.round(area(0, 0, 7, 7)), base: 400, height: 500 }
  expect picture(crown, 0, 0) == """
    ..###..
    .#####.
    #######
    #######
    #######
    .#####.
    ..###..
    """
  expect not picture(crown, 2 * sun.rise, 0).contains("#")
}

test "a crown's eight sides are the same length" {
  crown = Footprint.round(area(0, 0, 20, 20))
  expect (F64(crown.bevel) * 2.0.sqrt()).is_near(F64(crown.right - 2 * crown.bevel), 1.0)
}

// Climbs the ray from the cell's center, and returns how deep it gets inside the footprint while
// it's between the solid's base and its top. That's negative if it passes by.
fn deepest(solid: Solid, ray: Ray, cell: Cell) -> F64 {
  shape = solid.footprint
  var best = -F64.infinity()
  for z in solid.base..=solid.height {
    x = F64(cell.x) * 100.0 + 50.0 + F64(z * ray.right) / 10000.0
    y = F64(cell.y) * 100.0 + 50.0 + F64(z * ray.down) / 10000.0
    in_x = min(x - F64(shape.left), F64(shape.right) - x)
    in_y = min(y - F64(shape.top), F64(shape.bottom) - y)
    best = max(best, min(min(in_x, in_y), in_x + in_y - F64(shape.bevel)))
  }

  best
}

test "a cell is covered just when its ray runs into the solid" (seed: u64) {
  var rng = random.new(seed)
  place = area(rng.below(7) - 5, rng.below(7) - 5, rng.below(8) + 1, rng.below(8) + 1)
  footprint = if rng.below(2) == 0 { Footprint.round(place) } else { Footprint.square(place) }
  base = rng.below(2) * rng.below(200)
  solid = Solid { footprint, base, height: base + rng.below(300) }
  ray = Ray { step: 0, right: rng.below(40_001) - 20_000, down: rng.below(40_001) - 20_000 }

  for y in -8..=8 {
    for x in -8..=8 {
      // The climb moves up to 2 units each way at a time, so it can miss a graze by that much.
      depth = deepest(solid, ray, Cell { x, y })
      expect if solid.shadow(ray).covers(Cell { x, y }) { depth >= -2.0 } else { depth <= 0.0 }
    }
  }
}
