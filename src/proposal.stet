// The rules for rearranging the beds. A search may offer any layout, but only one that verdict.stet
// shows to be allowed and better can become a Proposal. Keeping a bed can spoil that, so it's
// judged again before it's taken.
import ./plan { Bed, Plan }
import ./verdict { Clash, Verdict, is_buildable, is_sunny, judge }

fn is_turned_from(bed: Bed, other: Bed, quarters: Int) -> Bool {
  (width, depth) = (other.area.width(), other.area.depth())
  (bed.area.width(), bed.area.depth())
      == (if quarters % 2 == 0 { (width, depth) } else { (depth, width) })
    and bed.trellis == other.trellis.map(trellis => trellis.turned(quarters))
}

// Whether it's the other bed, trellis and all, after some quarter turns and a move to anywhere.
fn is_moved_from(bed: Bed, other: Bed) -> Bool {
  bed == Bed { ..other, area: bed.area, trellis: bed.trellis }
    and [0, 1, 2, 3].any(quarters => is_turned_from(bed, other, quarters))
}

// Whether nothing has changed but where the unbuilt beds are, and which way they face.
pub spec fn is_rearranged(before: Plan, after: Plan) -> Bool {
  after == Plan { ..before, beds: after.beds }
    and after.beds.size == before.beds.size
    and every i, bed in before.beds {
      after.beds[i] == bed or (not bed.is_built and is_moved_from(after.beds[i], bed))
    }
}

fn only_moves_unbuilt_beds(before: Plan, after: Plan) -> Bool {
  claim result == is_rearranged(before, after)

  if after != Plan { ..before, beds: after.beds } or after.beds.size != before.beds.size {
    return false
  }

  for i, bed in before.beds {
    if after.beds[i] != bed and (bed.is_built or not is_moved_from(after.beds[i], bed)) {
      return false
    }
  }

  true
}

// Every unbuilt bed is in the yard, on top of nothing and two cells clear of every other bed, and
// every built bed that was sunny still is.
pub spec fn is_allowed(before: Plan, after: Plan) -> Bool {
  is_rearranged(before, after) and every i, bed in after.beds {
    if bed.is_built {
      not is_sunny(before, i) or is_sunny(after, i)
    } else {
      is_buildable(after, i)
        and every j, other in after.beds { i == j or not other.area.meets(bed.area, gap: 2) }
    }
  }
}

// A bed and its verdict.
pub data JudgedBed { bed: Bed, verdict: Verdict }

pub spec fn are_verdicts_of(beds: [JudgedBed], garden: Plan) -> Bool {
  beds.size == garden.beds.size and every i, each in beds {
    each.bed == garden.beds[i]
      and each.verdict.dimmest.is_dimmest_of(garden, each.bed)
      and (each.verdict.status is :sunny) == is_sunny(garden, i)
      and (each.verdict.status is :misplaced(_)) == not is_buildable(garden, i)
  }
}

// A plan and the verdict of each of its beds.
pub type JudgedPlan { pub readonly plan: Plan, pub readonly beds: List<JudgedBed> }
  claim are_verdicts_of(@beds, @plan)

fn JudgedPlan.of(take garden: Plan) -> JudgedPlan {
  claim result.plan == garden

  beds = List.filled_by(garden.beds.size, i => JudgedBed {
    bed: garden.beds[i],
    verdict: judge(garden, i),
  })

  JudgedPlan { plan: garden, beds }
}

fn JudgedBed.is_misplaced(self) -> Bool { @verdict.status is :misplaced(_) }

fn JudgedBed.is_sunny(self) -> Bool { @verdict.status is :sunny }

fn JudgedBed.steps(self) -> Int {
  if @is_misplaced() { 0 } else { @verdict.dimmest.steps }
}

spec fn misplaced(beds: [JudgedBed]) -> Int {
  beds.count(each => each.verdict.status is :misplaced(_))
}

spec fn sunny(beds: [JudgedBed]) -> Int { beds.count(each => each.verdict.status is :sunny) }

spec fn JudgedBed.counted_steps(self) -> Int {
  if @verdict.status is :misplaced(_) { 0 } else { @verdict.dimmest.steps }
}

spec fn steps_short(beds: [JudgedBed]) -> Int {
  beds.sum(each => max(each.bed.target - each.counted_steps(), 0))
}

spec fn total_steps(beds: [JudgedBed]) -> Int { beds.sum(each => each.counted_steps()) }

// The first of the four that differs decides.
pub spec fn is_better(after: [JudgedBed], before: [JudgedBed]) -> Bool {
  if misplaced(after) != misplaced(before) { return misplaced(after) < misplaced(before) }
  if sunny(after) != sunny(before) { return sunny(after) > sunny(before) }
  if steps_short(after) != steps_short(before) { return steps_short(after) < steps_short(before) }
  total_steps(after) > total_steps(before)
}

// A better layout has a lower rank.
fn rank(beds: [JudgedBed]) -> (Int, Int, Int, Int) {
  claim result.0 == misplaced(beds) and result.1 == -sunny(beds)
  claim result.2 == steps_short(beds) and result.3 == -total_steps(beds)

  var short = 0, total = 0
  for each in beds {
    short += max(each.bed.target - each.steps(), 0)
    total += each.steps()
  }

  (beds.count(each => each.is_misplaced()), -beds.count(each => each.is_sunny()), short, -total)
}

// Why a layout can't be proposed or taken. Each Text is a bed's name.
pub type Flaw =
  | changes_too_much
  | wont_fit(Text, Clash)
  | has_no_path(Text)
  | spoils_built_bed(Text)
  | no_better

pub fn Flaw.title(self) -> Text {
  match self {
    :changes_too_much => "it does more than move and turn the unbuilt beds"
    :wont_fit(name, :outside_the_yard) => "{name} is outside the yard"
    :wont_fit(name, :overlaps(other)) => "{name} overlaps {other}"
    :has_no_path(name) => "{name} is too near another bed for a path"
    :spoils_built_bed(name) => "{name} is built, and would be too shady"
    :no_better => "it's no better than your own layout"
  }
}

fn find_flaw(before: JudgedPlan, after: JudgedPlan) -> Flaw? {
  proved require is_rearranged(before.plan, after.plan)
  claim (result is none or result == :no_better) == is_allowed(before.plan, after.plan)
  claim (result is none)
    == (is_allowed(before.plan, after.plan) and is_better(after.beds, before.beds))

  for i, bed in after.plan.beds {
    if bed.is_built {
      if before.beds[i].is_sunny() and not after.beds[i].is_sunny() {
        return :spoils_built_bed(bed.name)
      }
    } else if after.beds[i].verdict.status is :misplaced(clash) {
      return :wont_fit(bed.name, clash)
    } else if after.plan.is_near_another_bed(i, bed.area) {
      return :has_no_path(bed.name)
    }
  }

  if rank(after.beds) < rank(before.beds) { none } else { :no_better }
}

pub type Proposal {
  // The gardener's own layout.
  pub readonly own: JudgedPlan,
  // The search's layout.
  pub readonly found: JudgedPlan,
  // The search's layout, with each kept bed back as it is in her own.
  pub readonly shown: JudgedPlan,
}
  claim is_allowed(@own.plan, @found.plan) and is_better(@found.beds, @own.beds)
  claim is_rearranged(@own.plan, @shown.plan)
  claim if @shown.plan == @found.plan { @shown.beds == @found.beds }
  claim every i, bed in @shown.plan.beds { bed == @found.plan.beds[i] or bed == @own.plan.beds[i] }

pub fn Proposal.of(before: Plan, after: Plan) -> Proposal {
  claim if succeeds {
    result.own.plan == before and result.found.plan == after and result.shown.plan == after
  }

  claim if is_allowed(before, after) { succeeds or fails Flaw.no_better }

  if not only_moves_unbuilt_beds(before, after) { fail Flaw.changes_too_much }

  (own, found) = (JudgedPlan.of(before), JudgedPlan.of(after))
  if find_flaw(own, found) is some(flaw) { fail flaw }
  Proposal { own, found, shown: found }
}

// Whether the search moved or turned this bed.
pub fn Proposal.can_keep(self, which: Size) -> Bool {
  @found.plan.beds[which] != @own.plan.beds[which]
}

pub fn Proposal.is_kept(self, which: Size) -> Bool {
  require which < @shown.plan.beds.size

  // A bed that's called kept is exactly as she had it, and any other is as the search proposed.
  claim @shown.plan.beds[which]
    == if result { @own.plan.beds[which] } else { @found.plan.beds[which] }

  @shown.plan.beds[which] != @found.plan.beds[which]
}

pub fn Proposal.toggle_kept(edit self, which: Size) {
  require which < @shown.plan.beds.size
  claim @own.plan == old @own.plan and @found.plan == old @found.plan
  claim if @can_keep(which) { @is_kept(which) != (old self).is_kept(which) }
  claim every i, bed in @shown.plan.beds { i == which or bed == (old @shown.plan).beds[i] }

  var after = copy @shown.plan
  after.beds[which] = if @is_kept(which) { @found.plan.beds[which] } else { @own.plan.beds[which] }
  @shown = if after == @found.plan { @found } else { JudgedPlan.of(after) }
}

pub fn Proposal.flaw(self) -> Flaw? {
  claim (result is none)
    == (is_allowed(@own.plan, @shown.plan) and is_better(@shown.beds, @own.beds))

  find_flaw(@own, @shown)
}
