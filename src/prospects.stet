// Looks ahead through every way of finishing the day.
import ./goals { Goal }
import ./house { Spot, supper_time }
import ./situations { Situation }

pub type Prospect = safe | lost | open

// Whichever spots the cat takes from here on, the goal is achieved at supper, or else never is.
pub spec fn always_ends(situation: Situation, goal: Goal, achieved: Bool) -> Bool {
  decreases supper_time - situation.household.time

  if situation.is_over() { return goal.is_achieved(situation) == achieved }
  every spot in situation.spots() {
    if situation.after_nap(spot) returns next { always_ends(next, goal, achieved) }
  }
}

pub spec fn always_ends_after(
  situation: Situation,
  spot: Spot,
  goal: Goal,
  achieved: Bool,
) -> Bool {
  if situation.after_nap(spot) returns next { always_ends(next, goal, achieved) }
}

// The goals that are no longer open.
data Settled { safe: List<Goal>, lost: List<Goal> }

spec fn Settled.is_true_of(self, situation: Situation) -> Bool {
  every goal: Goal {
    @safe.has(goal) == always_ends(situation, goal, achieved: true)
      and @lost.has(goal) == always_ends(situation, goal, achieved: false)
      and not (@safe.has(goal) and @lost.has(goal))
  }
}

// Remembers the situations that it has explored, so that each is worked out only once.
pub type Chart { known: Map<Situation, Settled> }
  claim every situation, settled in @known { settled.is_true_of(situation) }

pub fn Chart.new() -> Chart { Chart { known: Map() } }

pub fn Chart.prospect(edit self, goal: Goal, situation: Situation) -> Prospect {
  claim (result == :safe) == always_ends(situation, goal, achieved: true)
  claim (result == :lost) == always_ends(situation, goal, achieved: false)

  settled = @explore(situation)
  if settled.safe.has(goal) { :safe } else if settled.lost.has(goal) { :lost } else { :open }
}

fn Chart.explore(edit self, situation: Situation) -> Settled {
  claim result.is_true_of(situation)

  if situation.is_over() { return settled_at_supper(situation) }
  if @known.get(situation) is some(found) { return found }

  var settled = Settled { safe: Goal.all, lost: Goal.all }
  spots = situation.spots()
  for at, spot in spots {
    invariant every goal: Goal {
      settled.safe.has(goal)
        == every i in 0..at { always_ends_after(situation, spots[i], goal, achieved: true) }
    }

    invariant every goal: Goal {
      settled.lost.has(goal) == every i in 0..at {
        always_ends_after(situation, spots[i], goal, achieved: false)
      }
    }

    invariant at == 0 or every goal in settled.safe { not settled.lost.has(goal) }

    next = @explore(situation.after_nap(spot))
    settled.safe.retain(goal => next.safe.has(goal))
    settled.lost.retain(goal => next.lost.has(goal))
  }

  @known[situation] = settled
  settled
}

fn settled_at_supper(situation: Situation) -> Settled {
  Settled {
    safe: Goal.all.filter(goal => goal.is_achieved(situation)),
    lost: Goal.all.filter(goal => not goal.is_achieved(situation)),
  }
}
