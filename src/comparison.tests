import ./pick { Pick }
import ./plan { Plan }
import ./samples { area, bed, built, open_yard }

test "a bed is said to turn if r turns it, and to move if it slides" {
  (width, trellis): (Int, plan.Side?) = each((8, none), (8, :top), (4, :top))
  beans = bed("Beans", area(5, 5, width, 4), trellis)
  var garden = Plan { ..open_yard(), beds: [beans] }
  Pick.bed(0).turn(edit garden)
  turned = garden.beds[0]
  expect change(beans, beans) == "stays" and change(built(beans), built(beans)) == "built"
  expect change(beans, turned) == "turns"
  expect change(beans, Bed { ..beans, area: area(5, 6, width, 4) }) == "moves"
  expect change(beans, Bed { ..turned, area: area(0, 0, 4, width) }) == "moves, turns"
}
