// The latest courtyards that the player has built and then replaced.
import json { Json }
import ./symmetry { Symmetry }

pub const most_kept = 8

pub data Shelf {
  // The newest comes first.
  plans: List<Text> = [],
  // Each plan's Repeat and Mirror. A plan that an earlier version of the page put away has none.
  repeats: Map<Text, Symmetry> = Map(),
}

pub Shelf is Json

pub fn Shelf.put_away(edit self, plan: Str, repeat: Symmetry) {
  claim @plans.first() == plan and @plans.size <= 8 and @repeats.get(plan) == repeat

  // The seven newest all stay.
  claim every i, earlier in old @plans { i >= 7 or @plans.has(earlier) }

  // Those that stay keep their repeats.
  claim every other in @plans {
    other == plan or @repeats.get(other) == (old @repeats).get(other)
  }

  if @plans.find(plan) is some(at) { _ = @plans.remove(at) }
  @plans.insert(0, plan)
  @plans.truncate(most_kept)
  @repeats[plan] = repeat
  @repeats.retain((kept, _) => @plans.has(kept))
}
