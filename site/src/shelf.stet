// The latest courtyards that the player has built and then replaced.
import json { Json }

pub const most_kept = 8

// The newest comes first.
pub data Shelf { plans: List<Text> = [] }
pub Shelf is Json

pub fn Shelf.put_away(edit self, plan: Str) {
  claim @plans.first() == plan and @plans.size <= 8

  // The seven newest all stay.
  claim every i, earlier in old @plans { i >= 7 or @plans.has(earlier) }

  if @plans.find(plan) is some(at) { _ = @plans.remove(at) }
  @plans.insert(0, plan)
  @plans.truncate(most_kept)
}
