// The two searches that the gardener can ask for: a layout with a, and a bed's places with s.
import ./arrange { Outcome }
import ./plan { Plan }
import ./suggest { Suggestion }

pub type Goal = layout | places(bed: Size)

pub type Answer = layout(Outcome) | places(bed: Size, List<Suggestion>)

// It can take many seconds, so background.stet calls it on another thread.
pub fn run(garden: Plan, goal: Goal) -> Answer {
  match goal {
    :layout => :layout(arrange.arrange(garden))
    :places(bed) => :places(bed, suggest.suggest(garden, bed))
  }
}
