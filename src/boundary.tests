// These tests type sizes and heights in the yard's form. The last three draw the fence at random.
import random
import ./fields { Field }
import ./keyboard { after_keys, shown_value, type_keys }
import ./readings { sheet_of }
import ./samples { area, bed, open_yard }
import ./verdict

// A fenced yard 40 ft wide, with Tomatoes at (left, top), and Bottom fence shortened with e.
fn gated_yard(depth: Int, left: Int, top: Int, length: Int) -> Plan {
  garden = samples.fenced_yard([samples.may_bed("Tomatoes", left, top, 6)], 40, depth)
  after_keys(garden, "\t\t\t\te↓{length}\r\r\r").garden
}

fn heights_of(garden: Plan) -> List<Int> { garden.obstacles.map(each => Int(each.height)) }

test "the fence round the yard follows its edges" {
  var garden = open_yard()
  Field.yard(:fence).set(edit garden, "6")
  Field.yard(:width).set(edit garden, "30")
  expect garden.obstacles.map(fence => fence.area)
    == [area(-1, -1, 32, 1), area(30, -1, 1, 20), area(-1, 18, 32, 1), area(-1, -1, 1, 20)]
  expect Field.yard(:fence).value(garden) == "6 ft"
}

test "a fence that was shortened for a gate moves with its edge, and one u brings it back" {
  garden = gated_yard(40, 16, 25, length: 38)
  after = after_keys(garden, "y↑↑30\r\r").garden
  expect after.obstacles[2].area == area(-1, 30, 38, 1)
  for text in ["too shady", "gets 0.0 h", "is 1 ft from Bottom fence"] {
    expect sheet_of(after).contains(text)
  }

  expect after_keys(garden, "y↑↑30\r\ru").garden == garden
}

test "an end that a new size brings into a corner follows that corner" {
  var state = after_keys(samples.fenced_yard([], 40, 30), "\t\t\te↓38\r\r\r" + "y↑↑↑36\r\r\r")
  expect state.garden.obstacles[2] == samples.fence(area(-1, 30, 38, 1), 6, "Bottom fence")
  type_keys(edit state, "y↑↑↑40\r\r\r")
  expect state.garden.obstacles[2].area == area(-1, 30, 42, 1)
}

test "a fence that a new size brings against the edge is a piece from then on" {
  var garden = samples.fenced_yard([], 40, 30)
  garden.obstacles.push(samples.fence(area(0, 33, 20, 1), 6, "Neighbor"))
  expect after_keys(garden, "y↑↑33\r\ry↑↑30\r\r").garden.obstacles[4].area == area(0, 30, 20, 1)
}

test "the yard's form takes in the pieces on both sides of a gate, but not a neighbor's fence" {
  var garden = gated_yard(30, 28, 22, length: 19)
  for (name, place) in [("Gate side", area(22, 30, 19, 1)), ("Neighbor", area(0, 33, 20, 1))] {
    garden.obstacles.push(samples.fence(place, 6, name))
  }

  after = after_keys(garden, "y↑↑↑50\r27\r\r").garden
  expect [2, 4, 5].map(i => after.obstacles[i].area)
    == [area(-1, 27, 19, 1), area(22, 27, 29, 1), area(0, 33, 20, 1)]
  for text in ["gets 0.0 h", "is 14 ft from Right fence", "is 1 ft from Gate side"] {
    expect sheet_of(after).contains(text)
  }

  for before in [garden, after] {
    expect after_keys(before, "y↑↑↑20\r").form is some(form)
      and form.problem == "That leaves no room for Gate side along the yard."
      and form.draft == before
    expect heights_of(after_keys(before, "y↑4\r").garden) == [400, 400, 400, 400, 400, 600]
  }
}

test "a new height goes to the whole fence round the yard, and leaves other fences alone" {
  var garden = Plan { ..open_yard(), obstacles: [samples.fence(area(3, 3, 5, 1), 4)] }
  Field.yard(:fence).set(edit garden, "6")
  garden.obstacles[1].height = 800
  expect Field.yard(:fence).value(garden) == "varies"

  Field.yard(:fence).set(edit garden, "3")
  expect garden.obstacles.map(fence => fence.height) == [400, 300, 300, 300, 300]
  Field.yard(:fence).set(edit garden, "0")
  expect garden.obstacles.size == 1 and Field.yard(:fence).value(garden) == "none"
}

test "a typed height goes to a fence that was shortened, and leaves its gate open" {
  garden = gated_yard(30, 16, 22, length: 38)
  after = after_keys(garden, "y↑3\r").garden
  expect heights_of(after) == [300, 300, 300, 300]
  expect after.obstacles[2].area == area(-1, 30, 38, 1)
  expect sheet_of(after).contains(": sunny") and sheet_of(after).contains("gets 10.1 h")
  expect after_keys(garden, "y↑0\r").garden.obstacles.is_empty()
}

test "the yard's form counts the height of a fence that was shortened" {
  garden = gated_yard(30, 16, 22, length: 38)
  expect shown_value(after_keys(garden, "y↑")) == "6 ft"

  uneven = after_keys(garden, "\t\t\t\te↑8\r").garden
  expect shown_value(after_keys(uneven, "y↑")) == "varies"
  expect after_keys(uneven, "y↑7\r").form is some(form)
    and form.problem.starts_with("That lowers the 8 ft")
    and form.draft == uneven
}

test "a side that was removed makes the height vary, and a height builds it again" {
  var state = after_keys(samples.kale_in_the_corner(), "⇤⌦")
  expect state.notice == "Removed Left fence. Press u to bring it back."
  type_keys(edit state, "y⇤")
  expect state.form is some(form) and form.fields()[form.row].label() == "Fence height"
  expect shown_value(state) == "varies"
  type_keys(edit state, "6\r")
  expect state.garden.obstacles.size == 4
  expect state.garden.obstacles[3] == samples.fence(area(-1, -1, 1, 32), 6, "Left fence")
}

test "a side that's missing is built again, and a height between two sides' is refused" {
  var garden = open_yard()
  Field.yard(:fence).set(edit garden, "4")
  _ = garden.obstacles.remove(0)
  garden.obstacles[0].height = 800
  expect Field.yard(:fence).set(edit garden, "6") fails Refusal {
    message: "That lowers the 8 ft side. Edit each side with e.",
  }

  Field.yard(:fence).set(edit garden, each("4", "8"))
  expect garden.obstacles.size == 4 and Field.yard(:fence).value(garden) != "varies"
}

// The fence is 4 ft tall, but for the wall on its south side.
fn walled_yard() -> Plan {
  var garden = Plan { ..open_yard(), beds: [bed("Kale", area(8, 9, 8, 3))] }
  enclose(edit garden, 400)
  (garden.obstacles[2].name, garden.obstacles[2].height) = ("Wall", 800)
  garden
}

test "raising the fence round the yard doesn't lower its tallest side" {
  expect verdict.judge(walled_yard(), 0).status is :too_shady
  expect verdict.judge(after_keys(walled_yard(), "y↑6\r").garden, 0).status is :too_shady
}

test "raising the fence round the yard keeps the names of its sides" {
  expect after_keys(walled_yard(), "y↑9\r").garden.obstacles.any(side => side.name == "Wall")
}

// It runs along its side from cell `from` to cell `to`.
data Drawn { side: Side, from: Int, to: Int, thickness: Int = 1, feet: Int }

fn edge_length(garden: Plan, side: Side) -> Int {
  if side is :top | :bottom { garden.width } else { garden.depth }
}

// With `gap` cells between it and the yard.
fn Drawn.beside(self, garden: Plan, gap: Int = 0) -> Obstacle {
  length = @to - @from + 1
  place = match @side {
    :top => area(@from, -gap - @thickness, length, @thickness)
    :bottom => area(@from, garden.depth + gap, length, @thickness)
    :left => area(-gap - @thickness, @from, @thickness, length)
    :right => area(garden.width + gap, @from, @thickness, length)
  }

  samples.fence(place, @feet, "{@side.name} from {@from}")
}

// It may stop short of a corner, end in it or run past it, and it may be a thick wall or a post.
fn random_piece(edit rng: random.Rng, garden: Plan, side: Side) -> Drawn {
  corner = edge_length(garden, side)
  from = rng.below(corner + 3) - 3
  to = if rng.below(3) == 0 { corner } else { max(from, 0) + rng.below(8) }
  thickness = min(rng.below(3) + 1, to - from + 1)
  Drawn { side, from, to, thickness, feet: if rng.below(6) == 0 { rng.below(8) } else { 4 } }
}

// Returns a yard with things that are nearly pieces of its fence, and some pieces to add to it.
fn random_drawing(seed: u64) -> (Plan, List<Drawn>) {
  var rng = random.new(seed), pieces = List<Drawn>()
  var garden = samples.yard_at_42(rng.below(9) + 2, rng.below(9) + 2, [])
  for side in Side.all {
    pieces += List.filled_by(rng.below(4), _ => random_piece(edit rng, garden, side))

    corner = edge_length(garden, side)
    whole = Drawn { side, from: -1, to: corner, feet: 9 }
    garden.obstacles += [
      whole.beside(garden, gap: 1),
      whole.beside(garden, gap: -1),
      Obstacle { ..whole.beside(garden), kind: :house },
      Drawn { ..whole, from: 0, to: 0, thickness: 2 }.beside(garden),
      Drawn { ..whole, from: -4, to: -1 }.beside(garden),
      Drawn { ..whole, from: corner, to: corner + 3 }.beside(garden),
    ]
  }

  rng.shuffle(edit pieces)
  (garden, pieces)
}

fn fenced(garden: Plan, pieces: [Drawn]) -> Plan {
  Plan { ..garden, obstacles: garden.obstacles + pieces.map(piece => piece.beside(garden)) }
}

test "resizing the yard takes every piece of its fence along, and nothing else" (
  seed: u64,
  is_width: Bool,
) {
  (bare, pieces) = random_drawing(seed)
  for size in 1..=12 {
    resized = if is_width { Plan { ..bare, width: size } } else { Plan { ..bare, depth: size } }
    expected = pieces.map(piece => if piece.to == edge_length(bare, piece.side) {
      Drawn { ..piece, to: edge_length(resized, piece.side) }
    } else {
      piece
    })

    lost = expected.first_where(piece => {
      piece.from >= edge_length(resized, piece.side) or piece.to - piece.from + 1 < piece.thickness
    })

    field = Field.yard(if is_width { :width } else { :depth })
    var garden = fenced(bare, pieces)
    if lost is some(piece) {
      field.set(edit garden, "{size}") catch refusal {
        expect refusal.message.contains(" {piece.side.name} from {piece.from} ")
      }

      expect garden == fenced(bare, pieces)
    } else {
      field.set(edit garden, "{size}")
      expect garden == fenced(resized, expected)
    }
  }
}

test "a typed height goes to every piece of the fence, and builds only a bare side" (seed: u64) {
  (bare, pieces) = random_drawing(seed)
  for feet in 0..=8 {
    var garden = fenced(bare, pieces)
    if pieces.any(piece => piece.feet < feet) and pieces.any(piece => piece.feet > feet) {
      expect Field.yard(:fence).set(edit garden, "{feet}") fails _
      continue
    }

    built = Side.all
      .filter(side => not pieces.any(piece => piece.side == side))
      .map(side => Drawn { side, from: -1, to: edge_length(bare, side), feet })
    standing = pieces.map(piece => Drawn { ..piece, feet }) + built
    expected = if feet == 0 { bare } else { fenced(bare, standing) }
    Field.yard(:fence).set(edit garden, "{feet}")
    expect garden.obstacles.map(each => (each.area, each.height))
      == expected.obstacles.map(each => (each.area, each.height))
  }
}

test "the form shows a height only if every side has a piece, and all are that tall" (seed: u64) {
  (bare, drawn) = random_drawing(seed)
  for count in 0..=drawn.size {
    pieces = drawn[..count]
    is_all_round = Side.all.all(side => pieces.any(piece => piece.side == side))
    expected: Text = if count == 0 {
      "none"
    } else if is_all_round and pieces.all(piece => piece.feet == pieces[0].feet) {
      "{pieces[0].feet} ft"
    } else {
      "varies"
    }

    expect Field.yard(:fence).value(fenced(bare, pieces)) == expected
  }
}
