// One year's budget, and the steps that it may take. `State.rules` holds every change to these.
import ../share/plan { Plan }

pub type Stage = grading | locked | ranking(deadline: Moment) | published

pub data Round { stage: Stage = :grading, plan: Plan = Plan {} }
  where stage is :grading or plan.is_ready()

// A budget is none before it's started, and after it's discarded.
pub fn is_in_order(from: Stage?, to: Stage?) -> Bool {
  match (from, to) {
    (none, some(:grading)) | (some(:grading), none) => true
    (some(:grading), some(:locked)) | (some(:locked), some(:grading)) => true
    (some(:locked), some(:ranking(_))) | (some(:ranking(_)), some(:published)) => true
    (some(:ranking(deadline)), some(:ranking(extended))) => deadline <= extended
    else => from == to
  }
}

spec fn has_opened(stage: Stage?) -> Bool { stage is some(:ranking(_)) | some(:published) }

// Ranking only opens on locked grades, and no step leads from there back to changing them.
pub proof fn grades_lock_before_ranking(from: Stage?, to: Stage?) {
  require is_in_order(from, to)
  claim if has_opened(to) and not has_opened(from) { from is some(:locked) }
  claim if has_opened(from) { has_opened(to) }
}
