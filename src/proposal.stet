// The rules for rearranging the beds. A search may offer any layout, but only one that verdict.stet
// shows to be allowed and better can become a Proposal. Keeping a bed can spoil that, so it's
// judged again before it's taken.
import ./plan { Bed, Plan }
import ./verdict { Clash, Verdict, is_buildable, is_sunny, judge }

fn is_turned_from(bed: Bed, other: Bed, quarters: Int) -> Bool {
  (width, depth) = (other.area.width(), other.area.depth())
  (bed.area.width(), bed.area.depth())
      == (if quarters % 2 == 0 { (width, depth) } else { (depth, width) })
    and bed.trellis == other.trellis.map(trellis => trellis.turned(quarters))
}

// Whether it's the other bed, trellis and all, after some quarter turns and a move to anywhere.
fn is_moved_from(bed: Bed, other: Bed) -> Bool {
  bed == Bed { ..other, area: bed.area, trellis: bed.trellis }
    and [0, 1, 2, 3].any(quarters => is_turned_from(bed, other, quarters))
}

// Whether nothing has changed but where the unbuilt beds are, and which way they face.
pub spec fn is_rearranged(before: Plan, after: Plan) -> Bool {
  after == Plan { ..before, beds: after.beds }
    and after.beds.size == before.beds.size
    and every i, bed in before.beds {
      after.beds[i] == bed or (not bed.is_built and is_moved_from(after.beds[i], bed))
    }
}

fn only_moves_unbuilt_beds(before: Plan, after: Plan) -> Bool {
  claim result == is_rearranged(before, after)

  if after != Plan { ..before, beds: after.beds } or after.beds.size != before.beds.size {
    return false
  }

  for i, bed in before.beds {
    if after.beds[i] != bed and (bed.is_built or not is_moved_from(after.beds[i], bed)) {
      return false
    }
  }

  true
}

// Every unbuilt bed is in the yard, on top of nothing and two cells clear of every other bed, and
// every built bed that was sunny still is.
pub spec fn is_allowed(before: Plan, after: Plan) -> Bool {
  is_rearranged(before, after) and every i, bed in after.beds {
    if bed.is_built {
      not is_sunny(before, i) or is_sunny(after, i)
    } else {
      is_buildable(after, i)
        and every j, other in after.beds { i == j or not other.area.meets(bed.area, gap: 2) }
    }
  }
}

// A bed and its verdict.
pub data Judged { bed: Bed, verdict: Verdict }

pub spec fn are_verdicts_of(beds: [Judged], garden: Plan) -> Bool {
  beds.size == garden.beds.size and every i, each in beds {
    each.bed == garden.beds[i]
      and each.verdict.dimmest.is_dimmest_of(garden, each.bed)
      and (each.verdict.status is :sunny) == is_sunny(garden, i)
      and (each.verdict.status is :misplaced(_)) == not is_buildable(garden, i)
  }
}

fn judge_all(garden: Plan) -> List<Judged> {
  claim are_verdicts_of(result, garden)

  List.filled_by(garden.beds.size, i => Judged { bed: garden.beds[i], verdict: judge(garden, i) })
}

fn Judged.is_misplaced(self) -> Bool { @verdict.status is :misplaced(_) }

fn Judged.is_sunny(self) -> Bool { @verdict.status is :sunny }

fn Judged.steps(self) -> Int {
  if @is_misplaced() { 0 } else { @verdict.dimmest.steps }
}

spec fn misplaced(beds: [Judged]) -> Int {
  beds.count(each => each.verdict.status is :misplaced(_))
}

spec fn sunny(beds: [Judged]) -> Int { beds.count(each => each.verdict.status is :sunny) }

spec fn Judged.counted_steps(self) -> Int {
  if @verdict.status is :misplaced(_) { 0 } else { @verdict.dimmest.steps }
}

spec fn steps_short(beds: [Judged]) -> Int {
  beds.sum(each => max(each.bed.target - each.counted_steps(), 0))
}

spec fn total_steps(beds: [Judged]) -> Int { beds.sum(each => each.counted_steps()) }

// The first of the four that differs decides.
pub spec fn is_better(after: [Judged], before: [Judged]) -> Bool {
  if misplaced(after) != misplaced(before) { return misplaced(after) < misplaced(before) }
  if sunny(after) != sunny(before) { return sunny(after) > sunny(before) }
  if steps_short(after) != steps_short(before) { return steps_short(after) < steps_short(before) }
  total_steps(after) > total_steps(before)
}

// A better layout has a lower rank.
fn rank(beds: [Judged]) -> (Int, Int, Int, Int) {
  claim result.0 == misplaced(beds) and result.1 == -sunny(beds)
  claim result.2 == steps_short(beds) and result.3 == -total_steps(beds)

  var short = 0, total = 0
  for each in beds {
    short += max(each.bed.target - each.steps(), 0)
    total += each.steps()
  }

  (beds.count(each => each.is_misplaced()), -beds.count(each => each.is_sunny()), short, -total)
}

// Why a layout can't be taken. Each Text is a bed's name.
pub type Flaw = wont_fit(Text, Clash) | has_no_path(Text) | spoils_built_bed(Text) | no_gain

pub fn Flaw.title(self) -> Text {
  match self {
    :wont_fit(name, :outside_the_yard) => "{name} is outside the yard"
    :wont_fit(name, :overlaps(other)) => "{name} overlaps {other}"
    :has_no_path(name) => "{name} is too near another bed for a path"
    :spoils_built_bed(name) => "{name} is built, and would be too shady"
    :no_gain => "it's no better than your own layout"
  }
}

fn broken_rule(before: Plan, after: Plan, now: [Judged], proposed: [Judged]) -> Flaw? {
  proved require is_rearranged(before, after)
  proved require are_verdicts_of(now, before) and are_verdicts_of(proposed, after)
  claim (result is none) == is_allowed(before, after)

  for i, bed in after.beds {
    if bed.is_built {
      if now[i].is_sunny() and not proposed[i].is_sunny() { return :spoils_built_bed(bed.name) }
    } else if proposed[i].verdict.status is :misplaced(clash) {
      return :wont_fit(bed.name, clash)
    } else if after.is_near_another_bed(i, bed.area) {
      return :has_no_path(bed.name)
    }
  }

  none
}

pub type Proposal {
  pub readonly before: Plan,
  // The search's layout.
  pub readonly found: Plan,
  // The layout that's shown, which has each kept bed back as it was before.
  pub readonly after: Plan,
  // The beds in each of those plans.
  pub readonly now: List<Judged>,
  as_found: List<Judged>,
  pub readonly proposed: List<Judged>,
}
  claim are_verdicts_of(@now, @before) and are_verdicts_of(@proposed, @after)
  claim are_verdicts_of(@as_found, @found)
  claim is_allowed(@before, @found) and is_better(@as_found, @now)
  claim is_rearranged(@before, @after)
  claim if @after == @found { @proposed == @as_found }
  claim every i, bed in @after.beds { bed == @found.beds[i] or bed == @before.beds[i] }

pub type Rejection = not_allowed | no_better

pub fn Proposal.of(before: Plan, after: Plan) -> Proposal {
  claim if succeeds {
    result.before == before and result.found == after and result.after == after
  }

  claim if is_allowed(before, after) { never fails Rejection.not_allowed }

  if not only_moves_unbuilt_beds(before, after) { fail Rejection.not_allowed }

  (now, proposed) = (judge_all(before), judge_all(after))
  if broken_rule(before, after, now, proposed) is not none { fail Rejection.not_allowed }
  if rank(proposed) >= rank(now) { fail Rejection.no_better }
  Proposal { before, found: after, after, now, as_found: proposed, proposed }
}

// Whether the search moved or turned this bed.
pub fn Proposal.can_keep(self, which: Size) -> Bool { @found.beds[which] != @before.beds[which] }

pub fn Proposal.is_kept(self, which: Size) -> Bool {
  require which < @after.beds.size

  // A bed that's called kept is exactly as she had it, and any other is as the search proposed.
  claim @after.beds[which] == if result { @before.beds[which] } else { @found.beds[which] }

  @after.beds[which] != @found.beds[which]
}

pub fn Proposal.toggle_kept(edit self, which: Size) {
  require which < @after.beds.size
  claim @before == old @before and @found == old @found
  claim if @can_keep(which) { @is_kept(which) != (old self).is_kept(which) }
  claim every i, bed in @after.beds { i == which or bed == (old @after).beds[i] }

  @after.beds[which] = if @is_kept(which) { @found.beds[which] } else { @before.beds[which] }
  @proposed = if @after == @found { @as_found } else { judge_all(@after) }
}

pub fn Proposal.flaw(self) -> Flaw? {
  claim (result is none) == (is_allowed(@before, @after) and is_better(@proposed, @now))

  if broken_rule(@before, @after, @now, @proposed) is some(flaw) { return flaw }
  if rank(@proposed) < rank(@now) { none } else { :no_gain }
}
