import ./pick { Pick }
import ./plan { Bed }
import ./readings { steps_of }
import ./verdict { judge }
import ./samples { area, built, may_bed, yard_at_42 }

fn proposed(garden: Plan) -> Plan {
  :found(offer) = arrange(garden) else panic("nothing was proposed")
  offer.shown.plan
}

test "a bed in the shade of its own trellis is turned round, and then nothing is better" {
  garden = samples.fenced_yard([may_bed("Beans", 9, 10, 6, :bottom)])
  after = proposed(garden)
  expect steps_of(garden) == [0] and steps_of(after) == [73]
  expect after.beds[0].trellis?.side == :top and after.beds[0].area.left == 9
  expect arrange(after) is :nothing_better
}

test "a trellis isn't turned if that would make a built bed too shady" {
  var garden = samples.kale_and_beans()
  garden.beds[0].is_built = true
  expect arrange(garden) is :nothing_better

  garden.beds[1].is_built = true
  expect arrange(garden) is :no_unbuilt_bed
  expect arrange(yard_at_42(8, 12, [])) is :no_unbuilt_bed
}

test "beds that touch are left touching, if no layout with paths is better" {
  garden = yard_at_42(24, 18, [may_bed("Kale", 0, 0, 6), may_bed("Peas", 0, 4, 6)])
  expect steps_of(garden) == [117, 117] and arrange(garden) is :nothing_better
}

test "a bed that has nothing to gain stays put, and the other goes no further than it must" {
  garden = yard_at_42(24, 18, [may_bed("Kale", 3, 2, 6), may_bed("Peas", 19, 12, 6)])
  expect proposed(garden).beds.map(bed => bed.area) == [area(3, 2, 8, 4), area(20, 10, 4, 8)]
}

test "a built bed that's misplaced doesn't stop the others from being arranged" {
  beds = [built(may_bed("Kale", -1, 0, 6)), may_bed("Peas", 4, 2, 6)]
  expect proposed(yard_at_42(24, 18, beds)).beds[1].area == area(4, 6, 8, 4)
}

test "four beds that crowd each other are all made sunny" {
  set_time_limit(120s)
  after = proposed(samples.four_beds())
  expect steps_of(samples.four_beds()) == [57, 63, 0, 0]
  for which in 0..4 { expect judge(after, which).status is :sunny }
}

test "two beds swap places, so that a trellis can face north" {
  after = proposed(samples.kale_and_beans())
  expect steps_of(samples.kale_and_beans()) == [117, 2] and steps_of(after) == [117, 90]
  expect after.beds[1].area.top < after.beds[0].area.top and after.beds[1].trellis?.side == :top
}

test "beds that overlap are both turned to fit, unless there's no room even then" {
  beds = [may_bed("Kale", 0, 0, 6), may_bed("Peas", 0, 2, 6)]
  after = proposed(yard_at_42(10, 8, beds))
  expect Set.of(after.beds.map(bed => bed.area)) == Set.of([area(0, 0, 4, 8), area(6, 0, 4, 8)])
  expect steps_of(after) == [117, 117]
  expect arrange(yard_at_42(each(9, 3), 8, beds)) is :no_room
}

test "room is found for beds that only just fit" {
  (width, depth, count): (Int, Int, Int) = each((18, 16, 6), (14, 14, 4), (20, 14, 5), (34, 18, 12))
  expect arrange(yard_at_42(width, depth, List.filled(count, may_bed("Kale", 0, 0, 6))))
    is :found(_)
}

test "there's no room if every place for a trellis would spoil a built bed" {
  beds = [built(may_bed("Kale", 0, 0, 11)), may_bed("Beans", 0, -900, 6, :top)]
  expect arrange(yard_at_42(8, 10, beds)) is :no_room
}

test "the same plan gives the same proposal" (seed: u64) {
  set_time_limit(120s)
  expect arrange(samples.crowded_yard(seed)) == arrange(samples.crowded_yard(seed))
}

// A model of NOTES.md's rules for comparing and allowing layouts, which shares nothing with
// proposal.stet. A better layout has a lower standing.
fn standing(garden: Plan) -> (Int, Int, Int, Int) {
  var misplaced = 0, sunny = 0, short = 0, total = 0
  for which, bed in garden.beds {
    verdict = judge(garden, which)
    hours = if verdict.status is :misplaced(_) { 0 } else { verdict.dimmest.steps }
    if verdict.status is :misplaced(_) { misplaced += 1 }
    if verdict.status is :sunny { sunny += 1 }
    if hours < bed.target { short += bed.target - hours }
    total += hours
  }

  (misplaced, -sunny, short, -total)
}

fn allows(before: Plan, after: Plan) -> Bool {
  for which, bed in after.beds {
    if bed.is_built { continue }
    with_path =
      area(bed.area.left - 2, bed.area.top - 2, bed.area.width() + 4, bed.area.depth() + 4)
    if not after.yard().holds(bed.area)
        or after.obstacles.any(obstacle => obstacle.ground().meets(bed.area))
        or after.beds.count(other => other.area.meets(with_path)) > 1 {
      return false
    }
  }

  for which, bed in after.beds {
    if bed.is_built
        and judge(before, which).status is :sunny
        and judge(after, which).status is not :sunny {
      return false
    }
  }

  true
}

// Every layout that sliding one unbuilt bed and pressing r can give.
fn one_move_from(garden: Plan) -> List<Plan> {
  var layouts = List<Plan>()
  for which, bed in garden.beds {
    if bed.is_built { continue }
    var trial = copy garden
    for _ in 0..4 {
      Pick.bed(which).turn(edit trial)
      size = trial.beds[which].area
      for cell in 0..garden.width * garden.depth {
        trial.beds[which].area =
          area(cell % garden.width, cell / garden.width, size.width(), size.depth())
        layouts.push(trial)
      }
    }
  }

  layouts
}

test "a proposal is allowed and better, and no one move improves on the outcome" (seed: u64) {
  set_time_limit(120s)
  garden = samples.crowded_yard(seed)
  outcome = arrange(garden)
  after = if outcome is :found(offer) { offer.shown.plan } else { garden }
  reached = standing(after)
  if outcome is :found(_) {
    expect allows(garden, after) and reached < standing(garden)
    expect after.without_unbuilt_beds() == garden.without_unbuilt_beds()
  }

  if outcome is :no_room { expect not allows(garden, garden) }
  for trial in one_move_from(after) {
    if allows(garden, trial) {
      expect outcome is not :no_room and standing(trial) >= reached
    }
  }
}
